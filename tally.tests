import ./checksum { with_checksum }

fn span(bytes: [u8], is_broken: Bool = false) -> Span {
  Span { bytes, first_at: 1s, last_at: 2s, is_broken }
}

test "good frames are kept in order, and the rest are only counted" {
  var counts = Counts { delivered: 10 }
  frames = [span(with_checksum("b")), span("noise"), span([0xff, 0xff]), span(with_checksum("a"))]
  good = keep_good(edit counts, frames.list())
  expect good.map(frame => frame.payload().utf8_lossy()) == ["b", "a"]
  expect good[0] == Frame { bytes: with_checksum("b"), first_at: 1s, last_at: 2s }
  expect counts == Counts { delivered: 12, bad_checksum: 2 }
}

test "a broken frame counts as broken, whatever its checksum" {
  var counts = Counts {}
  expect keep_good(edit counts, [span(with_checksum("a"), true), span("noise", true)]) == []
  expect counts == Counts { broken: 2 }
}
