// Says where each frame of a program came from.
import json { Json }
import ./alignment { Match, Picture, is_covered }
import ./frames { Span, stretches, tiles }

// A source that has a frame, at `frame + shift`. It's a position in the list of sources. If it has
// the frame in several places, this is the one with the longest match, since a slow shot also
// matches itself a frame early or late. If several tie, it's the first, and `is_repeated` is set.
pub data Origin { source: Size, shift: Int, is_repeated: Bool }

pub type TraceStatus = traced | ambiguous | untraced
pub TraceStatus is Json

// Neighboring frames that have the same origins. `is_filler` is only set on untraced ones.
pub data Segment { frames: Span, origins: List<Origin>, is_filler: Bool }

pub fn Segment.status(self) -> TraceStatus {
  claim (result is :untraced) == (@origins.size == 0)
  claim (result is :traced) == (@origins.size == 1 and not @origins[0].is_repeated)

  match @origins {
    [] => :untraced
    [only] if not only.is_repeated => :traced
    else => :ambiguous
  }
}

// Whether `longest` is the length of the longest matches that cover the frame, and `origin` is
// where they put it.
spec fn is_best_place(origin: Origin, longest: Int, frame: Int, matches: [Match]) -> Bool {
  is_backed = any found in matches {
    found.frames.has(frame) and found.agreeing == longest and found.shift == origin.shift
  }

  is_beaten = any found in matches {
    found.frames.has(frame)
      and (found.agreeing > longest or (found.agreeing == longest and found.shift < origin.shift))
  }

  is_tied = any found in matches {
    found.frames.has(frame) and found.agreeing == longest and found.shift != origin.shift
  }

  is_backed and not is_beaten and origin.is_repeated == is_tied
}

// Whether these are the frame's best place in each source that covers it, in the sources' order.
pub spec fn are_origins_of(origins: [Origin], frame: Int, sources: [List<Match>]) -> Bool {
  are_best = every origin in origins {
    origin.source < sources.size and any found in sources[origin.source] {
      is_best_place(origin, found.agreeing, frame, sources[origin.source])
    }
  }

  are_all = every source, matches in sources {
    if is_covered(frame, matches) {
      any origin in origins { origin.source == source }
    }
  }

  are_in_order = every later in 0..origins.size, earlier in 0..later {
    origins[earlier].source < origins[later].source
  }

  are_best and are_all and are_in_order
}

// `sources` has each source's matches with the program.
pub fn trace_frames(pictures: [Picture], sources: [List<Match>]) -> List<Segment> {
  claim tiles(result.map(segment => segment.frames), 0, pictures.size)
  claim every segment in result, frame in segment.frames.start..segment.frames.end {
    frame < pictures.size
      and are_origins_of(segment.origins, frame, sources)
      and segment.is_filler == (segment.origins.size == 0 and pictures[frame].is_filler)
  }

  origins = origins_by_frame(pictures.size, sources)
  findings = List.filled_by(
    pictures.size,
    frame => (origins[frame][..], origins[frame].is_empty() and pictures[frame].is_filler),
  )
  stretches(findings).map(frames => {
    (shared, is_filler) = findings[frames.start]
    Segment { frames, origins: shared, is_filler }
  })
}

// Returns each frame's origins, in the order of the sources.
pub fn origins_by_frame(frame_count: Size, sources: [List<Match>]) -> List<List<Origin>> {
  claim result.size == frame_count
  claim every frame, listed in result { are_origins_of(listed, frame, sources) }

  var origins = List.filled(frame_count, List<Origin>()), longest = List.filled(frame_count, 0)
  for source, matches in sources {
    invariant every frame, listed in origins { are_origins_of(listed, frame, sources[..source]) }

    offer_source(edit origins, edit longest, source, matches)
  }

  origins
}

// Whether `now` is `was`, and then the frame's best place in this source if it has one.
spec fn gains_origin(
  was: [Origin],
  now: [Origin],
  longest: Int,
  frame: Int,
  source: Int,
  matches: [Match],
) -> Bool {
  opaque
  if not is_covered(frame, matches) { return now == was }
  now.last() is some(added)
    and now == was + [added]
    and added.source == source
    and is_best_place(added, longest, frame, matches)
}

fn offer_source(
  edit origins: List<List<Origin>>,
  edit longest: List<Int>,
  source: Size,
  matches: [Match],
) {
  proved require origins.size == longest.size
  proved require every listed in origins, origin in listed { origin.source < source }
  claim origins.size == old origins.size and longest.size == origins.size
  claim every frame, listed in origins {
    gains_origin((old origins)[frame], listed, longest[frame], frame, source, matches)
  }

  for done, found in matches {
    for frame in found.frames.start..found.frames.end {
      // Each frame has its best place among the matches that it has been offered so far.
      invariant every at, listed in origins {
        weighed = if at < frame { done + 1 } else { done }
        gains_origin((old origins)[at], listed, longest[at], at, source, matches[..weighed])
      }

      offer(edit origins[frame], edit longest[frame], source, found)
    }
  }
}

// Weighs one more match that covers a frame. `longest` is the length of the match behind the last
// of its `origins`.
fn offer(edit origins: List<Origin>, edit longest: Int, source: Size, found: Match) {
  offered = Origin { source, shift: found.shift, is_repeated: false }
  if origins.last()?.source != some(source) {
    origins.push(offered)
    longest = found.agreeing
    return
  }

  edit held = origins[origins.size - 1]
  if found.agreeing > longest {
    held = offered
    longest = found.agreeing
  } else if found.agreeing == longest and found.shift != held.shift {
    held = Origin { source, shift: min(held.shift, found.shift), is_repeated: true }
  }
}
