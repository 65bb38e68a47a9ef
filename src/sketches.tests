// Tests write a file as text, with a letter for each frame. A dot or a # is filler.
import ./alignment { Picture }

pub fn fingerprints(sketch: Str) -> List<u64> { sketch.bytes.map(letter => u64(letter)) }

pub fn pictures(sketch: Str) -> List<Picture> {
  sketch.bytes.map(letter => Picture { fingerprint: letter, is_filler: letter is '.' | '#' })
}
