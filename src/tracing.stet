// Says where each frame of a program came from.
import json { Json }
import ./alignment { Match, Picture }
import ./frames { Span, stretches, tiles }

// A source that has a frame, at `frame + shift`. It's a position in the list of sources. If it has
// the frame in several places, this is the one with the longest match, since a slow shot also
// matches itself a frame early or late. If several tie, it's the first, and `is_repeated` is set.
pub data Origin { source: Size, shift: Int, is_repeated: Bool }

pub type Status = traced | ambiguous | untraced
pub Status is Json

// Neighboring frames that have the same origins. `is_filler` is only set on untraced ones.
pub data Segment { frames: Span, origins: List<Origin>, is_filler: Bool }

pub fn Segment.status(self) -> Status {
  claim (result is :untraced) == (@origins.size == 0)
  claim if result is :traced { @origins.size == 1 }

  match @origins {
    [] => :untraced
    [only] if not only.is_repeated => :traced
    else => :ambiguous
  }
}

// Whether a match puts the frame where each of `origins` says.
spec fn are_backed(origins: [Origin], frame: Int, sources: [List<Match>]) -> Bool {
  every origin in origins {
    origin.source < sources.size and any found in sources[origin.source] {
      found.shift == origin.shift and found.frames.has(frame)
    }
  }
}

spec fn names(origins: [Origin], source: Int) -> Bool {
  any origin in origins { origin.source == source }
}

// Whether each frame of these matches has `source` among its origins.
spec fn are_credited(matches: [Match], source: Int, origins: [List<Origin>]) -> Bool {
  every found in matches, frame, listed in origins {
    if found.frames.has(frame) { names(listed, source) }
  }
}

// `sources` has each source's matches with the program.
pub fn trace_frames(pictures: [Picture], sources: [List<Match>]) -> List<Segment> {
  claim tiles(result.map(segment => segment.frames), pictures.size)
  claim every segment in result, frame in segment.frames.start..segment.frames.end {
    are_backed(segment.origins, frame, sources)
      and every source, matches in sources, found in matches {
        if found.frames.has(frame) { names(segment.origins, source) }
      }
  }

  origins = origins_by_frame(pictures.size, sources)
  findings = List.filled_by(
    pictures.size,
    frame => (origins[frame][..], origins[frame].is_empty() and pictures[frame].is_filler),
  )
  stretches(findings).map(frames => {
    (shared, is_filler) = findings[frames.start]
    Segment { frames, origins: shared, is_filler }
  })
}

// Returns each frame's origins, in the order of the sources.
pub fn origins_by_frame(frame_count: Size, sources: [List<Match>]) -> List<List<Origin>> {
  claim result.size == frame_count
  claim every frame, listed in result { are_backed(listed, frame, sources) }
  claim every source, matches in sources { are_credited(matches, source, result) }

  var origins = List.filled(frame_count, List<Origin>()), longest = List.filled(frame_count, 0)
  for source, matches in sources {
    for found in matches {
      for frame in found.frames.start..found.frames.end {
        invariant every done in 0..source { are_credited(sources[done], done, origins) }
        invariant every at in found.frames.start..frame {
          at < frame_count and names(origins[at], source)
        }

        offer(edit origins[frame], edit longest[frame], source, found)
      }
    }
  }

  origins
}

// Weighs one more match that covers a frame. `longest` is the length of the match behind the last
// of its `origins`.
fn offer(edit origins: List<Origin>, edit longest: Int, source: Size, found: Match) {
  claim names(origins, source)
  claim every origin in old origins { names(origins, origin.source) }
  claim every origin in origins {
    (origin.source == source and origin.shift == found.shift)
      or any was in old origins { was.source == origin.source and was.shift == origin.shift }
  }

  offered = Origin { source, shift: found.shift, is_repeated: false }
  if origins.last()?.source != some(source) {
    origins.push(offered)
    longest = found.agreeing
    return
  }

  edit held = origins[origins.size - 1]
  if found.agreeing > longest {
    held = offered
    longest = found.agreeing
  } else if found.agreeing == longest and found.shift != held.shift {
    held = Origin { source, shift: min(held.shift, found.shift), is_repeated: true }
  }
}
