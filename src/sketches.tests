// Tests write a file as text, with a letter for each frame. A dot is black, and is filler, as is
// a # where a test has no archive to say so.
import ./alignment { Picture }

fn fingerprint(letter: u8) -> u64 {
  if letter == '.' { 0 } else { letter }
}

pub fn fingerprints(sketch: Str) -> List<u64> { sketch.bytes.map(letter => fingerprint(letter)) }

pub fn pictures(sketch: Str) -> List<Picture> {
  sketch.bytes.map(letter => Picture {
    fingerprint: fingerprint(letter),
    is_filler: letter is '.' | '#',
  })
}
