// The container of a TrueType font, which is a directory of tables.

pub data Table { tag: Text, bytes: List<u8> }

// Writes 16-bit numbers, which may be signed or not.
pub fn words(numbers: [Int]) -> List<u8> {
  var bytes = List<u8>()
  for number in numbers {
    bytes.put_be16(u16(if number < 0 { number + 0x1_0000 } else { number }))
  }

  bytes
}

// Writes unsigned 32-bit numbers.
pub fn longs(numbers: [Int]) -> List<u8> {
  var bytes = List<u8>()
  for number in numbers { bytes.put_be32(u32(number)) }
  bytes
}

pub fn zero_words(count: Size) -> List<u8> { List.filled(2 * count, u8(0)) }

pub fn padded(bytes: [u8]) -> List<u8> { bytes + List.filled((-bytes.size).floor_mod(4), u8(0)) }

// The three numbers that the format puts before a sorted list, to help a binary search.
pub fn search_hints(count: Int, item_size: Int) -> List<u8> {
  var power = 1, steps = 0
  while 2 * power <= count { (power, steps) = (2 * power, steps + 1) }
  words([power * item_size, steps, (count - power) * item_size])
}

pub fn checksum(bytes: [u8]) -> u32 {
  var sum: u32 = 0
  for at, byte in bytes { sum = sum +% (u32(byte) << (24 - 8 * (at % 4))) }
  sum
}

pub fn assemble(tables: [Table]) -> List<u8> {
  var file = words([1, 0, tables.size]) + search_hints(tables.size, 16)
  var contents = List<u8>(), head_offset = 0
  for entry in tables.sorted_by(it => it.tag[..]) {
    offset = 12 + 16 * tables.size + contents.size
    if entry.tag == "head" { head_offset = offset }
    file.extend(entry.tag)
    file.append(longs([Int(checksum(entry.bytes)), offset, entry.bytes.size]))
    contents.append(padded(entry.bytes))
  }

  file.append(contents)

  // A field of the head table makes the whole file's checksum come to a fixed number.
  adjustment = longs([Int(u32(0xb1b0_afba) -% checksum(file))])
  for i, byte in adjustment { file[head_offset + 8 + i] = byte }
  file
}
