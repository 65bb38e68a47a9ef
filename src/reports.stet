// The routes that say where footage came from, and where it went.
import format
import json { Json }
import server/http { Request, SignedIn }
import server/verbs { Verbs }
import ./candidates { Candidate }
import ./comparison { Comparison, compare, compare_with_sources }
import ./frames { Span }
import ./state { State, database }
import ./tracing { Origin, Status, trace_frames }
import ./uses { Use, uses_in }

pub fn add_routes(edit router: http.Router<Text>) {
  router.read("GET /files/:id/trace", (_: SignedIn<Text>, request: Request, id: Str) => {
    database.read(request, state => trace_report(state, id))
  })

  router.read("GET /files/:id/uses", (_: SignedIn<Text>, request: Request, id: Str) => {
    database.read(request, state => use_report(state, id))
  })
}

data OriginView is Json { candidate: format.Flat<Candidate>, is_repeated: Bool }

data SegmentView is Json {
  frames: Span,
  bytes: Span,
  status: Status,
  is_filler: Bool,
  sources: List<OriginView>,
}

data Totals is Json { traced: Size, ambiguous: Size, untraced: Size }
data TraceReport is Json { frame_count: Size, totals: Totals, segments: List<SegmentView> }

fn trace_report(state: State, id: Str) -> TraceReport {
  found = compare_with_sources(state, id)
  segments = trace_frames(found.pictures, found.related.map(source => source.matches))
    .map(segment => SegmentView {
      frames: segment.frames,
      bytes: found.frames.extent(segment.frames).bytes,
      status: segment.status(),
      is_filler: segment.is_filler,
      sources: segment.origins.map(origin => origin_view(found, segment.frames, origin)),
    })

  totals = Totals {
    traced: total(segments, :traced),
    ambiguous: total(segments, :ambiguous),
    untraced: total(segments, :untraced),
  }

  TraceReport { frame_count: found.frames.count(), totals, segments }
}

fn total(segments: [SegmentView], status: Status) -> Size {
  segments.sum(segment => if segment.status == status { segment.frames.size() } else { 0 })
}

fn origin_view(found: Comparison, frames: Span, origin: Origin) -> OriginView {
  candidate = Candidate(found.frames, frames, found.related[origin.source], origin.shift)
  OriginView { candidate: format.Flat { value: candidate }, is_repeated: origin.is_repeated }
}

data UseReport is Json { uses: List<Use> }

fn use_report(state: State, id: Str) -> UseReport {
  claim if succeeds {
    compare(state, id, [:program]) returns found
      and result.uses == found.related.flat_map(program => uses_in(found.frames, program))
  }

  found = compare(state, id, [:program])
  UseReport { uses: found.related.flat_map(program => uses_in(found.frames, program)) }
}
