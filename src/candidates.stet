// The places where a passage of a program can be had, and which of them is best.
import json { Json }
import ./alignment { Match }
import ./comparison { Related }
import ./frames { Frames, Span, differing }

// A passage of a program, as a source holds it. `differing_frames` counts the frames that the
// program shows differently, as under a caption.
pub data Candidate is Json { file: Text, frames: Span, bytes: Span, differing_frames: Size }

pub fn Candidate.new(program: Frames, passage: Span, source: Related, shift: Int) -> Candidate {
  claim result.file == source.id
  claim result.frames.start == passage.start + shift and result.frames.end == passage.end + shift
  claim result.bytes.start == source.frames.offsets[result.frames.start]
  claim result.bytes.end == source.frames.offsets[result.frames.end]

  theirs = source.frames.extent(passage.shifted(shift))
  Candidate {
    file: source.id,
    frames: theirs.frames,
    bytes: theirs.bytes,
    differing_frames: program.differences(passage, source.frames, shift),
  }
}

// Returns a candidate for each source that holds all of the passage, with the best first. More
// bytes for the same frames is the only sign of quality that an opaque file gives.
pub fn ranked(program: Frames, passage: Span, sources: [Related]) -> List<Candidate> {
  claim every candidate in result {
    any source in sources {
      is_held_by(source, passage, candidate)
        and candidate.differing_frames
          == differing(program, passage, source.frames, candidate.frames.start - passage.start)
    }
  }

  claim every other in result {
    result[0].differing_frames < other.differing_frames
      or (result[0].differing_frames == other.differing_frames
        and result[0].bytes.end - result[0].bytes.start >= other.bytes.end - other.bytes.start)
  }

  sources
    .filter_map(
      source => Candidate(program, passage, source, try best_shift(source.matches, passage))
    )
    .sorted_by(candidate => (candidate.differing_frames, -candidate.bytes.size()))
}

spec fn covers(matches: [Match], shift: Int, start: Int, end: Int) -> Bool {
  every frame in start..end {
    any found in matches { found.shift == shift and found.frames.has(frame) }
  }
}

// Whether the candidate is just the source's bytes for frames that match all of the passage.
spec fn is_held_by(source: Related, passage: Span, candidate: Candidate) -> Bool {
  Candidate { file, frames, bytes, .. } = candidate
  file == source.id
    and frames.end - frames.start == passage.end - passage.start
    and covers(source.matches, frames.start - passage.start, passage.start, passage.end)
    and source.frames.offsets.get(frames.start) == some(bytes.start)
    and source.frames.offsets.get(frames.end) == some(bytes.end)
}

// How far from the passage's start the matches at one shift reach, and the longest of them.
data Chain { end: Size, longest: Size }

// Returns a shift at which the matches cover the whole passage. If there are several, it chooses
// as a trace does, by the longest match and then the earliest place.
fn best_shift(matches: [Match], passage: Span) -> Int? {
  claim if result is some(shift) { covers(matches, shift, passage.start, passage.end) }

  overlapping =
    matches.filter(found => found.frames.start < passage.end and passage.start < found.frames.end)
  var chains = Map<Int, Chain>()
  for found in overlapping.sorted_by(it => it.frames.start) {
    invariant every shift, chain in chains { covers(matches, shift, passage.start, chain.end) }

    chain = chains.get(found.shift) else Chain { end: passage.start, longest: 0 }
    if found.frames.start <= chain.end {
      chains[found.shift] = Chain {
        end: max(chain.end, found.frames.end),
        longest: max(chain.longest, found.agreeing),
      }
    }
  }

  whole = chains.entry_list().filter(entry => entry.value.end >= passage.end)
  whole.min_by(entry => (-entry.value.longest, entry.key))?.key
}
