// The CRC catalog's check value, and a well-known Modbus request.
expect checksum("123456789") == 0x4b37
expect with_checksum([0x01, 0x03, 0, 0, 0, 0x0a]) == [0x01, 0x03, 0, 0, 0, 0x0a, 0xc5, 0xcd]

expect is_intact([0x01, 0x03, 0, 0, 0, 0x0a, 0xc5, 0xcd])
expect not is_intact([0x01, 0x03, 0, 0, 0, 0x0a, 0xcd, 0xc5])
expect not is_intact([]) and not is_intact([0xff]) and not is_intact([0xff, 0xff])

// Modbus's CRC can't tell that zeros have been added to a good frame.
expect is_intact([0x01, 0x03, 0, 0, 0, 0x0a, 0xc5, 0xcd, 0])

test "it matches a CRC that goes one bit at a time" (payload: List<u8>) {
  var register: u16 = 0xffff
  for byte in payload {
    register ^= byte
    for _ in 0..8 {
      register = if register % 2 == 1 { (register >> 1) ^ 0xa001 } else { register >> 1 }
    }
  }

  expect checksum(payload) == register
}

test "any one damaged byte is caught" (payload: List<u8>, position: u16, noise: u8) {
  var bytes = with_checksum(payload)
  bytes[Int(position) % bytes.size] ^= noise
  is_idle = with_checksum(payload) == concat([[0xff, 0xff], List.filled(payload.size, 0)])
  expect is_intact(bytes) == (noise == 0 and not is_idle)
}

expect intact_sizes([0xff, 0xff]) == []
expect intact_sizes([0xff, 0xff, 0, 0, 1, 0xc1, 0xc0, 0]) == [7, 8]

test "the payloads that give idle noise can't be sent" {
  payload = concat([[0xff, 0xff], List.filled(300, 0)])[..each(0, 1, 2, 3, 302)]
  bytes = with_checksum(payload)
  expect bytes == concat([[0xff, 0xff], List.filled(payload.size, 0)])
  expect not is_intact(bytes) and intact_sizes(bytes) == []
}

test "one pass finds every intact prefix" (payload: List<u8>, rest: List<u8>) {
  bytes = with_checksum(payload) + rest
  sizes = List.filled_by(bytes.size + 1, size => size)
  expect intact_sizes(bytes) == sizes.filter(size => is_intact(bytes[..size]))
}
