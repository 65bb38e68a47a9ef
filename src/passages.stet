// The routes by which a producer gets a passage of a program from its best source.
import error
import format
import io
import json { Json }
import server/http { Request, SignedIn, Stream }
import server/verbs { Verbs }
import ./candidates { Candidate, is_ranking }
import ./comparison { compare, compare_with_sources }
import ./frames { Span }
import ./inputs { passage_of }
import ./state { State, database }
import ./videos

pub fn add_routes(edit router: http.Router<Text>) {
  router.read("GET /files/:id/passage", show)
  router.stream("GET /files/:id/passage/video", download)
}

data Selection is http.Query { start: Size, end: Size }

// `frames` and `bytes` are the program's, and the best source comes first, damaged or not.
data Passage { frames: Span, bytes: Span, sources: List<Candidate> }

fn find_passage(state: State, id: Str, selection: Selection) -> Passage {
  claim if succeeds {
    result.frames.start == selection.start
      and result.frames.end == selection.end
      and compare(state, id, [:source]) returns found
      and found.frames.are_at(result.frames, result.bytes)
      and is_ranking(result.sources, found.frames, result.frames, found.related)
  }

  frames = passage_of(state, id, selection.start, selection.end)
  found = compare_with_sources(state, id)
  Passage {
    frames,
    bytes: found.frames.extent(frames).bytes,
    sources: candidates.ranked(found.frames, frames, found.related),
  }
}

fn read_passage(request: Request, id: Str, selection: Selection) -> Passage {
  database.read(request, state => find_passage(state, id, selection))
}

data SourceView is Json { candidate: format.Flat<Candidate>, is_damaged: Bool }
data PassageView is Json { frames: Span, bytes: Span, sources: List<SourceView> }

fn show(_: SignedIn<Text>, request: Request, id: Str, selection: Selection) -> PassageView {
  Passage { frames, bytes, sources } = read_passage(request, id, selection)
  views = sources.filter_map(source => SourceView {
    candidate: format.Flat { value: source },
    is_damaged: try videos.is_damaged(source.file),
  })

  // The sort is stable, so the sound sources and the damaged ones each keep their order.
  PassageView { frames, bytes, sources: views.sorted_by(view => view.is_damaged) }
}

// The best source can change between requests, so this never serves part of a passage. To resume,
// ask the source's own video for the rest of the range that the headers name.
fn download(_: SignedIn<Text>, edit out: Stream, request: Request, id: Str, selection: Selection) {
  // It's only refused for damage once each source that holds the passage has been tried.
  claim before videos.damaged() {
    last read_passage returned passage
      and every source in passage.sources { send(best: source) returned false }
  }

  var tried = List<Candidate>()
  loop {
    sources = read_passage(request, id, selection).sources
    if sources.is_empty() {
      fail error.conflict(
        "No source holds all of this passage. GET /files/:id/pull lists the pieces that make it up.",
        code: "no_source",
      )
    }

    for done, source in sources {
      invariant every earlier in sources[..done] { send(best: earlier) returned false }

      if send(edit out, source) { return }
    }

    // Sources may have been removed or added during the comparison, so look again before refusing.
    if sources == tried { fail videos.damaged() }
    tried = sources
  }
}

// Returns false, with nothing sent, if the candidate's file is damaged or has been removed.
fn send(edit out: Stream, best: Candidate) -> Bool {
  claim if succeeds {
    result == any videos.open(_) returned opened { opened is :sound(_) }
  }

  // It asks the disk for just the candidate's bytes.
  claim before videos.open(file) { file == best.file }
  claim before io.File.read_with(_, at, max_bytes, _) {
    at == best.bytes.start and at + max_bytes == best.bytes.end
  }

  :sound(video) = videos.open(best.file) else return false
  head = http.download("{best.file}-{best.frames.start}-{best.frames.end}", [])
    .header("x-source-file", best.file)
    .header("x-source-frames", "{best.frames.start}..{best.frames.end}")
    .header("x-source-bytes", "{best.bytes.start}..{best.bytes.end}")

  out.send_with(head, to => {
    to.set_length(best.bytes.size())
    video.read_with(at: best.bytes.start, max_bytes: best.bytes.size(), chunk => to.add(chunk))
  })

  true
}
