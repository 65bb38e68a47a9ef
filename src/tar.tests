import codec
import sha256

fn size_in(block: [u8]) -> Int {
  if block[124] == 0x80 { return Int(block.be64(128) else panic("it's a whole block")) }
  Int(block[124..135].parse_digits(8) else panic("it's octal"))
}

// `modified` is in seconds since 1970.
pub data Unpacked { name: Text, modified: Int, contents: List<u8> }

// Returns each file's name and contents.
pub fn unpack(tar: [u8]) -> List<(Text, List<u8>)> {
  unpack_dated(tar).map(file => (copy file.name, copy file.contents))
}

// Expects the tar to end right after its empty blocks.
pub fn unpack_dated(tar: [u8]) -> List<Unpacked> {
  var files = List<Unpacked>(), at = 0
  while tar[at] != 0 {
    (name, size) = (tar[at..at + 100].cut(0).0.utf8_lossy(), size_in(tar[at..at + 512]))
    modified = Int(tar[at + 136..at + 147].parse_digits(8) else panic("it's octal"))
    files.push(Unpacked { name, modified, contents: tar[at + 512..at + 512 + size] })
    at += 512 + size
    while at % 512 != 0 {
      expect tar[at] == 0
      at += 1
    }
  }

  expect tar[at..] == List.filled(1024, u8(0))
  files
}

test "files of any size unpack as they were, and take up the room that was foretold" {
  size = each(0, 1, 511, 512, 513, 1024)
  files = [("first", List.filled(size, u8(7))), ("0002-underneath", List.filled(3, u8(9)))]
  var tar = List<u8>()
  for (name, contents) in files {
    tar += header(name, contents.size, Moment.epoch()) + contents + padding(contents.size)
  }

  expect tar.size == entry_size(size) + entry_size(3)
  expect unpack(tar + ending).map(((name, contents)) => (name[..], copy contents)) == files
}

test "a header's size reads back, on either side of 8 GiB" {
  size = each((8 << 30) - 1, 8 << 30, 1 << 40)
  expect size_in(header("0001", size, Moment.epoch())) == size
}

// The hash is that of `tobuf(USTAR_FORMAT)`, for a TarInfo with this name, size and mtime.
test "a header is the same as Python's" {
  expect codec.hex(sha256.sha256(header("pull.json", 1234, Moment.from_seconds(1_800_000_000))))
    == "4cfbd5f105996d126308d0b0ea848571fc7c51eda43fd084f43aa1bb9aa644e0"
}
