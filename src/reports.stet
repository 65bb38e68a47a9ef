// The routes that say where footage came from, and where it went.
import json { Json }
import server/http { Request, SignedIn }
import server/verbs { Verbs }
import ./comparison { Comparison, compare_with_sources }
import ./frames { Span }
import ./state { State, database }
import ./tracing { Origin, Status, trace_frames }

pub fn add_routes(edit router: http.Router<Text>) {
  router.read("GET /files/:id/trace", (_: SignedIn<Text>, request: Request, id: Str) => {
    database.read(request, state => trace_report(state, id))
  })
}

data Candidate is Json {
  file: Text,
  frames: Span,
  bytes: Span,
  differing_frames: Size,
  is_repeated: Bool,
}

data SegmentView is Json {
  frames: Span,
  bytes: Span,
  status: Status,
  is_filler: Bool,
  sources: List<Candidate>,
}

data Totals is Json { traced: Size, ambiguous: Size, untraced: Size }
data TraceReport is Json { frame_count: Size, totals: Totals, segments: List<SegmentView> }

fn trace_report(state: State, id: Str) -> TraceReport {
  found = compare_with_sources(state, id)
  segments = trace_frames(found.pictures, found.related.map(source => source.matches))
    .map(segment => SegmentView {
      frames: segment.frames,
      bytes: found.frames.extent(segment.frames).bytes,
      status: segment.status(),
      is_filler: segment.is_filler,
      sources: segment.origins.map(origin => candidate(found, segment.frames, origin)),
    })

  totals = Totals {
    traced: total(segments, :traced),
    ambiguous: total(segments, :ambiguous),
    untraced: total(segments, :untraced),
  }

  TraceReport { frame_count: found.frames.count(), totals, segments }
}

fn total(segments: [SegmentView], status: Status) -> Size {
  segments.sum(segment => if segment.status == status { segment.frames.size() } else { 0 })
}

fn candidate(found: Comparison, frames: Span, origin: Origin) -> Candidate {
  source = found.related[origin.source]
  theirs = source.frames.extent(frames.shifted(origin.shift))
  Candidate {
    file: source.id,
    frames: theirs.frames,
    bytes: theirs.bytes,
    differing_frames: found.frames.differences(frames, source.frames, origin.shift),
    is_repeated: origin.is_repeated,
  }
}
