// The two bytes that end a frame: Modbus's CRC-16 of the bytes before them, low byte first.

import crc

const modbus = crc.Crc.of(0xa001)

fn checksum(payload: [u8]) -> u16 { u16.wrap(modbus.update_raw(0xffff, payload)) }

// Returns a payload followed by its checksum, as a sender puts it on the wire.
pub fn with_checksum(payload: [u8]) -> List<u8> {
  claim result.size == payload.size + 2 and result[..payload.size] == payload
  claim is_intact(result) == not payload.is_empty()

  var bytes = copy payload
  bytes.put_le16(checksum(payload))
  bytes
}

// Whether a frame is a payload followed by its checksum. The payload can't be empty, because its
// checksum would be ff ff, which is what two spikes of noise on an idle line look like.
pub fn is_intact(bytes: [u8]) -> Bool {
  bytes.size > 2 and bytes.le16(bytes.size - 2) == checksum(bytes[..bytes.size - 2])
}
