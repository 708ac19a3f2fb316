// Loads and stores of 1, 2, 4 or 8 bytes, which are little-endian and needn't be aligned.

import ./rules

pub type Width = Int where it is 1 | 2 | 4 | 8

pub data Access { address: Size = 0, width: Width = 1 }

// Returns none unless all of the bytes are inside the memory.
pub fn access(bytes: [u8], address: Int, width: Width) -> Access? {
  if 0 <= address <= bytes.size - width { Access { address, width } } else { none }
}

pub fn Access.end(self) -> Int { @address + @width }

// Whether its bytes are the value's low bytes.
pub spec fn Access.holds(self, bytes: [u8], value: Int) -> Bool {
  @end() <= bytes.size
    and every at in @address..@end() { bytes[at] == rules.byte_in(value, at - @address) }
}

pub fn Access.overlaps(self, other: Access) -> Bool {
  @address < other.end() and other.address < @end()
}

// A narrow value is filled out with zeros.
pub fn Access.load(self, bytes: [u8]) -> Int {
  require @end() <= bytes.size

  claim result == Int.wrap(little_endian(bytes[@address..@end()]))

  match @width {
    1 => Int(bytes[@address])
    2 => Int(bytes.load_le16(@address))
    4 => Int(bytes.load_le32(@address))
    else => Int.wrap(bytes.load_le64(@address))
  }
}

pub fn Access.store(self, edit bytes: [u8], value: Int) {
  require @end() <= bytes.size

  claim @holds(bytes, value)
  claim every at in 0..bytes.size { @address <= at < @end() or bytes[at] == (old bytes)[at] }

  match @width {
    1 => bytes[@address] = u8.wrap(value)
    2 => bytes.store_le16(@address, u16.wrap(value))
    4 => bytes.store_le32(@address, u32.wrap(value))
    else => bytes.store_le64(@address, u64.wrap(value))
  }
}
