// The routes that say where footage came from, and where it went.
import format
import json { Json }
import server/http { Request, SignedIn }
import server/verbs { Verbs }
import ./candidates { Candidate }
import ./census { counts_as_common }
import ./comparison { Comparison, compare, compare_with_sources }
import ./frames { Extent, Span, tiles }
import ./state { State, database }
import ./tracing { Origin, Segment, TraceStatus, trace_frames }
import ./uses { Use, common_stretches, uses_in }

pub fn add_routes(edit router: http.Router<Text>) {
  router.read("GET /files/:id/trace", (_: SignedIn<Text>, request: Request, id: Str) => {
    database.read(request, state => trace_report(state, id))
  })

  router.read("GET /files/:id/uses", (_: SignedIn<Text>, request: Request, id: Str) => {
    database.read(request, state => use_report(state, id))
  })
}

data OriginView is Json { candidate: format.Flat<Candidate>, is_repeated: Bool }

data SegmentView is Json {
  frames: Span,
  bytes: Span,
  status: TraceStatus,
  is_filler: Bool,
  sources: List<OriginView>,
}

data Totals is Json { traced: Size, ambiguous: Size, untraced: Size }
data TraceReport is Json { frame_count: Size, totals: Totals, segments: List<SegmentView> }

// Whether it shows the segment, with each file's own offsets.
spec fn SegmentView.shows(self, segment: Segment, found: Comparison) -> Bool {
  @frames == segment.frames
    and found.frames.are_at(@frames, @bytes)
    and @status == segment.status()
    and @is_filler == segment.is_filler
    and @sources.size == segment.origins.size
    and every i, origin in segment.origins {
      found.related.get(origin.source) is some(source)
        and @sources[i].candidate.value.is_exactly(found.frames, @frames, source, origin.shift)
        and @sources[i].is_repeated == origin.is_repeated
    }
}

fn trace_report(state: State, id: Str) -> TraceReport {
  claim if succeeds {
    found = compare(state, id, [:source])
    traced = trace_frames(found.pictures, found.related.map(source => source.matches))
    result.segments.size == traced.size
      and every i, segment in traced { result.segments[i].shows(segment, found) }
  }

  // Each of the program's frames is reported once, and counted once.
  claim if succeeds {
    state.frames.get(id)?.count() == some(result.frame_count)
      and tiles(result.segments.map(segment => segment.frames), 0, result.frame_count)
      and result.totals.traced + result.totals.ambiguous + result.totals.untraced
        == result.frame_count
  }

  found = compare_with_sources(state, id)
  segments = trace_frames(found.pictures, found.related.map(source => source.matches))
    .map(segment => SegmentView {
      frames: segment.frames,
      bytes: found.frames.extent(segment.frames).bytes,
      status: segment.status(),
      is_filler: segment.is_filler,
      sources: segment.origins.map(origin => origin_view(found, segment.frames, origin)),
    })

  totals = Totals {
    traced: total(segments, :traced),
    ambiguous: total(segments, :ambiguous),
    untraced: total(segments, :untraced),
  }

  proof totals_add_up(segments, found.frames.count())
  TraceReport { frame_count: found.frames.count(), totals, segments }
}

spec fn frames_that_are(status: TraceStatus, segments: [SegmentView]) -> Int {
  segments.sum(segment => if segment.status == status {
    segment.frames.end - segment.frames.start
  } else {
    0
  })
}

proof fn totals_add_up(segments: [SegmentView], frame_count: Int) {
  require tiles(segments.map(segment => segment.frames), 0, frame_count)
  claim frames_that_are(:traced, segments)
      + frames_that_are(:ambiguous, segments)
      + frames_that_are(:untraced, segments)
    == frame_count

  if segments.last() is some(last) {
    totals_add_up(segments[..segments.size - 1], last.frames.start)
  }
}

fn total(segments: [SegmentView], status: TraceStatus) -> Size {
  claim result == frames_that_are(status, segments)

  segments.sum(segment => if segment.status == status { segment.frames.size() } else { 0 })
}

fn origin_view(found: Comparison, frames: Span, origin: Origin) -> OriginView {
  candidate = Candidate(found.frames, frames, found.related[origin.source], origin.shift)
  OriginView { candidate: format.Flat { value: candidate }, is_repeated: origin.is_repeated }
}

// `common` has the frames that can't make a use only because so many files have them.
data UseReport is Json { uses: List<Use>, common: List<Extent> }

fn use_report(state: State, id: Str) -> UseReport {
  claim if succeeds {
    compare(state, id, [:program]) returns found
      and result.uses == found.related.flat_map(program => uses_in(found.frames, program))
  }

  claim if succeeds {
    state.frames.get(id) is some(ours)
      and (every stretch in result.common { ours.are_at(stretch.frames, stretch.bytes) })
      and every frame, fingerprint in ours.fingerprints {
        result.common.any(stretch => stretch.frames.has(frame))
          == counts_as_common(state, fingerprint)
      }
  }

  // The stretches are in order, and no two could be joined.
  claim if succeeds {
    every later in 0..result.common.size, earlier in 0..later {
      result.common[earlier].frames.end < result.common[later].frames.start
    }
  }

  found = compare(state, id, [:program])
  UseReport {
    uses: found.related.flat_map(program => uses_in(found.frames, program)),
    common: common_stretches(found.pictures).map(frames => found.frames.extent(frames)),
  }
}
