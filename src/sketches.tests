// Tests write a file as text, with a letter for each frame. A dot is black, and is filler, as is
// a # where a test has no archive to say so.
import ./alignment { MaxMismatches, MinRun, Picture }
import ./filler { CommonInFiles, Mark, Policy }
import ./frames { Fingerprint, Frame, Frames, Span }
import ./model { Archive, Upload }
import ./state { File, Kind, State, Video }

fn fingerprint(letter: u8) -> u64 {
  if letter == '.' { 0 } else { letter }
}

pub fn fingerprints(sketch: Str) -> List<u64> { sketch.bytes.map(letter => fingerprint(letter)) }

pub fn pictures(sketch: Str) -> List<Picture> {
  sketch.bytes.map(letter => Picture {
    fingerprint: fingerprint(letter),
    is_filler: letter is '.' | '#',
  })
}

// Frame i takes up bytes 10i to 10i + 10, or as many as `width` says.
pub fn add(edit state: State, id: Str, kind: Kind, sketch: Str, width: Size = 10) {
  size = sketch.size * width
  listed = List.filled_by(sketch.size, i => Frame {
    fingerprint: Fingerprint { bits: fingerprint(sketch[i]) },
    offset: i * width,
  })

  state.files.insert(id, File {
    kind,
    title: id,
    video: Video { size, sha256: id },
    uploaded_at: Moment.epoch(),
  })

  state.frames.insert(id, Frozen.of(Frames(listed, size, size)))
}

pub fn flag(edit state: State, id: Str) {
  expect state.files.update(id, file => file.is_dub = true)
}

pub fn new_archive(
  min_run: MinRun = 4,
  max_mismatches: MaxMismatches = 1,
  common_in_files: CommonInFiles = 10,
) -> State {
  State { policy: Policy { min_run, max_mismatches, common_in_files } }
}

pub fn stored(archive: Archive) -> State {
  var state =
    new_archive(archive.limits.min_run, archive.limits.max_mismatches, archive.common_in_files)
  for id, file in archive.files {
    kind: Kind = if file.is_program { :program } else { :source }
    add(edit state, "{id}", kind, file.reel, file.width)
    if file.is_dub { flag(edit state, "{id}") }
  }

  for id, mark in archive.marks {
    state.marks.insert("{id}", Mark {
      label: "Drawn",
      treat_as: if mark.is_filler { :filler } else { :footage },
      fingerprints: fingerprints(mark.letters),
    })
  }

  state
}

pub fn bytes_of(file: Upload, frames: Span) -> Span {
  Span { start: frames.start * file.width, end: frames.end * file.width }
}
