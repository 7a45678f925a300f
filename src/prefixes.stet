// Tells one file from another, plain or gzipped, without keeping its bytes.
import crc

// The size and the CRC-32 of the start of a file, which may be all of it.
pub data Prefix { size: Size = 0, checksum: u32 = 0 }

pub fn Prefix.plus(self, bytes: [u8]) -> Prefix {
  Prefix { size: @size + bytes.size, checksum: crc.crc32(@checksum, bytes) }
}

pub spec fn Prefix.describes(self, bytes: [u8]) -> Bool {
  @size == bytes.size and @checksum == crc.crc32_of(0, bytes)
}
