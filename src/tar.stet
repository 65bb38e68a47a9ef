// The parts of an uncompressed tar file. Each file in it is a header, its contents and padding, and
// the ending follows the last.

const block_size = 512

pub const ending: List<u8> = List.filled(2 * block_size, u8(0))

pub fn padding(size: Size) -> List<u8> { List.filled(size.round_up(block_size) - size, u8(0)) }

// How much of the tar a file takes up, if its contents have `size` bytes.
pub fn entry_size(size: Size) -> Size { block_size + size.round_up(block_size) }

// Returns the ustar header of a plain file that anyone may read.
pub fn header(name: Str, size: Size, modified: Moment) -> List<u8> {
  require name.size <= 100

  var block = List.filled(block_size, u8(0))
  put(edit block, 0, name)
  put(edit block, 100, "0000644")  // its mode
  put(edit block, 108, "0000000")  // its owner
  put(edit block, 116, "0000000")  // its group
  put(edit block, 124, number(size))
  put(edit block, 136, number(Size(modified.seconds())))
  put(edit block, 156, "0")  // It's a plain file.
  put(edit block, 257, "ustar\000")

  // The checksum is of the header with spaces in its place.
  put(edit block, 148, " ".repeat(8))
  checksum = block.sum(byte => Int(byte))
  put(edit block, 148, "{checksum.to_radix(8, width: 6)}\0")
  block
}

fn put(edit block: List<u8>, at: Size, field: [u8]) {
  for i, byte in field { block[at + i] = byte }
}

// Eleven octal digits stop short of 8 GiB. From there on, tar programs take a field whose top bit
// is set for a binary number.
fn number(value: Size) -> List<u8> {
  if value < 1 << 33 {
    concat([value.to_radix(8, width: 11), "\0"])
  } else {
    concat([[0x80, 0, 0, 0], u64(value).be_bytes()])
  }
}
