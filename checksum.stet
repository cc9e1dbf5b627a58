// The two bytes that end a frame: Modbus's CRC-16 of the bytes before them, low byte first.

import crc

const modbus = crc.Crc.of(0xa001)

fn checksum(payload: [u8]) -> u16 {
  claim result == modbus_crc(payload)

  proof is_std_crc(payload)
  u16.wrap(modbus.update_raw(0xffff, payload))
}

// Returns a payload followed by its checksum, as a sender puts it on the wire.
pub fn with_checksum(payload: [u8]) -> List<u8> {
  claim result.size == payload.size + 2 and result[..payload.size] == payload
  claim passes_checksum(result) == can_be_sent(payload)

  proof noise_has_a_right_crc(payload)
  var bytes = copy payload
  bytes.put_le16(checksum(payload))
  bytes
}

// Whether a frame is a payload followed by its checksum. Noise on an idle line never is, though its
// last two bytes are right.
pub fn is_intact(bytes: [u8]) -> Bool {
  claim result == passes_checksum(bytes)

  bytes.size > 2
    and bytes.le16(bytes.size - 2) == checksum(bytes[..bytes.size - 2])
    and bytes.size > noise_size(bytes)
}

// How many of the first bytes are ff ff and then 00s.
inline fn noise_size(bytes: [u8]) -> Size {
  claim result <= bytes.size
  claim every size in 2..bytes.size + 1 { is_idle_noise(bytes[..size]) == (size <= result) }

  if bytes.le16(0) != 0xffff { return 0 }
  2 + (bytes[2..].find_where(byte => byte != 0) else bytes.size - 2)
}

// Returns each size at which a prefix of the bytes is intact, smallest first, in one pass.
pub fn intact_sizes(bytes: [u8]) -> List<Int> {
  claim every size in result { 0 < size <= bytes.size }
  claim every size in 0..bytes.size + 1 { result.has(size) == passes_checksum(bytes[..size]) }
  claim every i in 0..result.size, j in 0..i { result[j] < result[i] }

  // A prefix of up to this size is too short to be a frame, or is idle noise.
  short_or_idle = max(2, noise_size(bytes))
  var sizes = List<Int>(), register: u32 = 0xffff
  for at in 0..bytes.size {
    invariant register == modbus_crc(bytes[..at])
    invariant every size in sizes { 0 < size <= at }
    invariant every size in 0..at + 1 { sizes.has(size) == passes_checksum(bytes[..size]) }
    invariant every i in 0..sizes.size, j in 0..i { sizes[j] < sizes[i] }

    proof is_std_step(register, bytes[at])
    proof an_intact_frame_leaves_zero(bytes[..at + 1])
    register = modbus.update_raw(register, bytes[at..at + 1])

    // The CRC of a payload followed by its checksum is zero.
    if register == 0 and at >= short_or_idle { sizes.push(at + 1) }
  }

  sizes
}

// The rest of this file is for proofs. It defines the CRC a bit at a time, as Modbus does.

internal spec fn passes_checksum(bytes: [u8]) -> Bool {
  ends_in_its_crc(bytes) and not is_idle_noise(bytes)
}

spec fn ends_in_its_crc(bytes: [u8]) -> Bool {
  size = bytes.size - 2
  size > 0 and bytes[size] + 256 * bytes[size + 1] == modbus_crc(bytes[..size])
}

// Two spikes on an idle line, and any 00s after them. That's the checksum of nothing, and 00s never
// spoil a checksum.
internal spec fn is_idle_noise(bytes: [u8]) -> Bool {
  bytes.size >= 2 and every at, byte in bytes {
    byte == if at < 2 { 0xff } else { 0 }
  }
}

// Any other payload, followed by its checksum, is idle noise.
internal spec fn can_be_sent(payload: [u8]) -> Bool {
  not (payload.size == 0 or payload == [0xff] or is_idle_noise(payload))
}

spec fn modbus_crc(bytes: [u8]) -> u32 {
  claim result <= 0xffff

  last = bytes.last() else return 0xffff
  add_byte(modbus_crc(bytes[..bytes.size - 1]), last)
}

spec fn add_byte(register: u32, byte: u8) -> u32 {
  claim if register <= 0xffff { result <= 0xffff }

  shift(shift(shift(shift(shift(shift(shift(shift(register ^ u32(byte)))))))))
}

spec fn shift(register: u32) -> u32 {
  if (register & 1) == 1 { (register >> 1) ^ 0xa001 } else { register >> 1 }
}

proof fn is_std_crc(bytes: [u8]) {
  claim modbus_crc(bytes) == crc.Crc.register_after(0xffff, 0xa001, bytes, bytes.size)

  if bytes.last() is some(last) {
    front = bytes[..bytes.size - 1]
    is_std_crc(front)
    crc.register_after_prefix(0xffff, 0xa001, bytes, front.size, front.size)
    is_std_step(modbus_crc(front), last)
  }
}

proof fn is_std_step(register: u32, byte: u8) {
  claim add_byte(register, byte) == crc.Crc.shift_bits(register ^ u32(byte), 0xa001, 8)
}

proof fn an_intact_frame_leaves_zero(bytes: [u8]) {
  claim ends_in_its_crc(bytes) == (bytes.size > 2 and modbus_crc(bytes) == 0)

  size = bytes.size - 2
  if size > 0 {
    only_its_own_bytes_clear(modbus_crc(bytes[..size]), bytes[size], bytes[size + 1])
  }
}

proof fn noise_has_a_right_crc(payload: [u8]) {
  claim if payload == [0xff] { modbus_crc(payload) == 0xff }
  claim if is_idle_noise(payload) { modbus_crc(payload) == 0 }

  if payload.size > 0 { noise_has_a_right_crc(payload[..payload.size - 1]) }
}

proof fn only_its_own_bytes_clear(register: u32, low: u8, high: u8) {
  require register <= 0xffff
  claim (add_byte(add_byte(register, low), high) == 0)
    == (u32(low) + 256 * u32(high) == register) by bits
}

// Damage to any one byte of a good frame is caught, wherever it is.
pub proof fn a_damaged_byte_is_caught(bytes: [u8], at: Int, byte: u8) {
  require passes_checksum(bytes), 0 <= at < bytes.size, byte != bytes[at]
  claim not passes_checksum(bytes.with_item_at(at, byte))

  size = bytes.size - 2
  if at < size { damage_changes_the_crc(bytes[..size], at, byte) }
}

proof fn damage_changes_the_crc(bytes: [u8], at: Int, byte: u8) {
  require 0 <= at < bytes.size, byte != bytes[at]
  claim modbus_crc(bytes.with_item_at(at, byte)) != modbus_crc(bytes)

  front = bytes[..bytes.size - 1]
  damaged = bytes.with_item_at(at, byte)
  if at < front.size { damage_changes_the_crc(front, at, byte) }

  a_step_keeps_a_difference(
    modbus_crc(front),
    bytes[front.size],
    modbus_crc(damaged[..front.size]),
    damaged[front.size],
  )
}

// A good frame never passes with a 00 in front of it.
pub proof fn a_zero_in_front_is_caught(bytes: [u8]) {
  require bytes.size > 0, bytes[0] == 0, passes_checksum(bytes[1..])
  claim not passes_checksum(bytes)

  a_zero_in_front_changes_the_crc(bytes[..bytes.size - 2])
}

proof fn a_zero_in_front_changes_the_crc(bytes: [u8]) {
  require bytes.size > 0, bytes[0] == 0
  claim modbus_crc(bytes) != modbus_crc(bytes[1..])

  if bytes.size > 1 {
    (front, last) = (bytes[..bytes.size - 1], bytes[bytes.size - 1])
    a_zero_in_front_changes_the_crc(front)
    a_step_keeps_a_difference(modbus_crc(front), last, modbus_crc(front[1..]), last)
  }
}

proof fn a_step_keeps_a_difference(a: u32, x: u8, b: u32, y: u8) {
  require a <= 0xffff, b <= 0xffff, (a == b) != (x == y)
  claim add_byte(a, x) != add_byte(b, y) by bits
}
