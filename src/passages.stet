// The routes by which a producer gets a passage of a program from its best source.
import error
import format
import io
import json { Json }
import server/http { Request, SignedIn, Stream }
import server/verbs { Verbs }
import ./candidates { Candidate, is_ranking }
import ./comparison { compare, compare_with_sources }
import ./damage
import ./downloads
import ./frames { Span }
import ./inputs { passage_of }
import ./state { FailureCounts, State, database }

pub fn add_routes(edit router: http.Router<Text>) {
  router.read("GET /files/:id/passage", show)
  router.stream("GET /files/:id/passage/video", download)
}

data PassageQuery is http.Query { start: Size, end: Size }

// A source that holds all of a passage.
data Source is Json { candidate: format.Flat<Candidate>, is_damaged: Bool, is_dub: Bool }

// `frames` and `bytes` are the program's.
data Passage is Json { frames: Span, bytes: Span, sources: List<Source> }

// Only the disk can show damage, so this takes each source for sound. They're ranked as if none
// were a dub.
fn find_passage(state: State, id: Str, query: PassageQuery) -> Passage {
  claim if succeeds {
    ranking = result.sources.map(source => source.candidate.value)
    result.frames.start == query.start
      and result.frames.end == query.end
      and compare(state, id, [:source]) returns found
      and found.frames.are_at(result.frames, result.bytes)
      and is_ranking(ranking, found.frames, result.frames, found.related)
      and every related in found.related, source in result.sources {
        if source.candidate.value.file == related.id { source.is_dub == related.is_dub }
      }
  }

  frames = passage_of(state, id, query.start, query.end)
  found = compare_with_sources(state, id)
  sources = candidates.ranked(found.frames, frames, found.related).map(candidate => Source {
    candidate: format.Flat { value: candidate },
    is_damaged: false,
    is_dub: state.files.get(candidate.file)?.is_dub else panic("frames belong to a file"),
  })

  Passage { frames, bytes: found.frames.extent(frames).bytes, sources }
}

fn read_passage(request: Request, id: Str, query: PassageQuery) -> Passage {
  database.read(request, state => find_passage(state, id, query))
}

// Returns the sound originals, then the sound dubs, and then the damaged sources. The sort is
// stable, so each group stays as it was ranked.
fn in_order_of_use(sources: [Source]) -> List<Source> {
  sources.sorted_by(source => (source.is_damaged, source.is_dub and not source.is_damaged))
}

fn show(_: SignedIn<Text>, request: Request, id: Str, query: PassageQuery) -> Passage {
  Passage { frames, bytes, sources } = read_passage(request, id, query)
  judged = sources.filter_map(source => Source {
    ..source,
    is_damaged: try damage.is_damaged(source.candidate.value.file),
  })

  Passage { frames, bytes, sources: in_order_of_use(judged) }
}

// The best source can change between requests, so this never serves part of a passage. To resume,
// ask the source's own video for the rest of the range that the headers name.
fn download(_: SignedIn<Text>, edit out: Stream, request: Request, id: Str, query: PassageQuery) {
  // It's only refused for damage once each source that holds the passage has been tried.
  claim before damage.refusal() {
    last read_passage returned passage
      and every source in passage.sources { send(source: source) returned false }
  }

  // A dub is only tried once each original has been.
  claim before send(source: tried) {
    last read_passage returned passage
      and passage.sources.has(tried)
      and if tried.is_dub {
        every source in passage.sources { source.is_dub or send(source: source) returned false }
      }
  }

  // It's never said to have no source while any source holds it.
  claim before no_source() {
    last read_passage returned passage and passage.sources.is_empty()
  }

  failed_before = downloads.failure_counts()
  var passage = read_passage(request, id, query)
  loop {
    invariant last read_passage returned found and found == passage

    if passage.sources.is_empty() { fail no_source() }
    if send_first(edit out, failed_before, passage.sources.filter(source => not source.is_dub)) {
      return
    }

    // No original is sound, but one may have been added since the comparison began.
    latest = read_passage(request, id, query)
    if latest == passage { break }
    passage = latest
  }

  // Now a dub may stand in, unless an original has just been mended.
  if not send_first(edit out, failed_before, in_order_of_use(passage.sources)) {
    fail damage.refusal()
  }
}

fn no_source() -> error.Error {
  error.conflict(
    "No source holds all of this passage. GET /files/:id/pull lists the pieces that make it up.",
    code: "no_source",
  )
}

// Sends the first of the sources that's sound, and returns whether there was one.
fn send_first(edit out: Stream, failed_before: FailureCounts, sources: [Source]) -> Bool {
  for done, source in sources {
    invariant every earlier in sources[..done] { send(source: earlier) returned false }

    if send(edit out, failed_before, source) { return true }
  }

  false
}

// Returns false, with nothing sent, if the source's file is damaged or has been removed.
fn send(edit out: Stream, failed_before: FailureCounts, source: Source) -> Bool {
  claim if succeeds {
    result == any damage.open_if_sound(_) returned opened { opened is :sound(_) }
  }

  // It's the source's file whose checks are looked at.
  spec wanted = source.candidate.value
  claim before downloads.finish(_, _, files, _) { files.has(wanted.file) }

  // It asks the disk for just the source's bytes.
  claim before damage.open_if_sound(opened) { opened == wanted.file }
  claim before io.File.read_with(_, at, max_bytes, _) {
    at == wanted.bytes.start and at + max_bytes == wanted.bytes.end
  }

  Candidate { file, frames, bytes, .. } = source.candidate.value
  :sound(video) = damage.open_if_sound(file) else return false
  head = http.download("{file}-{frames.start}-{frames.end}", [])
    .header("x-source-file", file)
    .header("x-source-frames", "{frames.start}..{frames.end}")
    .header("x-source-bytes", "{bytes.start}..{bytes.end}")

  size = bytes.size()
  out.send_with(head, to => {
    to.set_length(size)
    downloads.write_range(edit to, video, bytes, (body, chunk) => {
      if body.size_so_far + chunk.size == size {
        downloads.finish(edit body, chunk, [file], failed_before)
      } else {
        body.add(chunk)
      }
    })
  })

  true
}
