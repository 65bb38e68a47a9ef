// The routes by which a producer gets a passage of a program from its best source.
import error
import format
import io
import json { Json }
import server/http { Request, SignedIn, Stream }
import server/verbs { Verbs }
import ./candidates { Candidate, is_ranking }
import ./comparison { compare, compare_with_sources }
import ./downloads { Download }
import ./frames { Span }
import ./inputs { passage_of }
import ./state { State, database }
import ./videos

pub fn add_routes(edit router: http.Router<Text>) {
  router.read("GET /files/:id/passage", show)
  router.stream("GET /files/:id/passage/video", download)
}

data Selection is http.Query { start: Size, end: Size }

// `frames` and `bytes` are the program's. The sources are ranked as if none were damaged or a dub,
// and `dubs` has the ids of those that are dubs.
data Passage { frames: Span, bytes: Span, sources: List<Candidate>, dubs: Set<Text> }

fn find_passage(state: State, id: Str, selection: Selection) -> Passage {
  claim if succeeds {
    result.frames.start == selection.start
      and result.frames.end == selection.end
      and compare(state, id, [:source]) returns found
      and found.frames.are_at(result.frames, result.bytes)
      and is_ranking(result.sources, found.frames, result.frames, found.related)
      and every source in found.related, offered in result.sources {
        if offered.file == source.id { result.dubs.has(source.id) == source.is_dub }
      }
  }

  frames = passage_of(state, id, selection.start, selection.end)
  found = compare_with_sources(state, id)
  Passage {
    frames,
    bytes: found.frames.extent(frames).bytes,
    sources: candidates.ranked(found.frames, frames, found.related),
    dubs: Set.of(found.related.filter(source => source.is_dub).map(source => source.id)),
  }
}

fn read_passage(request: Request, id: Str, selection: Selection) -> Passage {
  database.read(request, state => find_passage(state, id, selection))
}

data SourceView is Json { candidate: format.Flat<Candidate>, is_damaged: Bool, is_dub: Bool }
data PassageView is Json { frames: Span, bytes: Span, sources: List<SourceView> }

fn show(_: SignedIn<Text>, request: Request, id: Str, selection: Selection) -> PassageView {
  Passage { frames, bytes, sources, dubs } = read_passage(request, id, selection)
  views = sources.filter_map(source => SourceView {
    candidate: format.Flat { value: source },
    is_damaged: try videos.is_damaged(source.file),
    is_dub: dubs.has(source.file),
  })

  // The sort is stable, so the sound originals, the sound dubs and the damaged sources each keep
  // their order.
  PassageView {
    frames,
    bytes,
    sources: views.sorted_by(view => (view.is_damaged, view.is_dub and not view.is_damaged)),
  }
}

// The best source can change between requests, so this never serves part of a passage. To resume,
// ask the source's own video for the rest of the range that the headers name.
fn download(_: SignedIn<Text>, edit out: Stream, request: Request, id: Str, selection: Selection) {
  // It's only refused for damage once each source that holds the passage has been tried.
  claim before videos.damaged() {
    last read_passage returned passage
      and every source in passage.sources { send(best: source) returned false }
  }

  // A dub is only tried once each original has been.
  claim before send(best: best) {
    last read_passage returned passage
      and passage.sources.has(best)
      and if passage.dubs.has(best.file) {
        every source in passage.sources {
          passage.dubs.has(source.file) or send(best: source) returned false
        }
      }
  }

  // It's never said to have no source while any source holds it.
  claim before no_source() {
    last read_passage returned passage and passage.sources.is_empty()
  }

  begun = Download.begin()
  var tried: Passage? = none
  loop {
    passage = read_passage(request, id, selection)
    if passage.sources.is_empty() { fail no_source() }
    originals = passage.sources.filter(source => not passage.dubs.has(source.file))
    dubs = passage.sources.filter(source => passage.dubs.has(source.file))
    if send_first(edit out, begun, originals) { return }

    // Sources may have been removed or added during the comparison, so look again before giving up
    // on the originals. Then a dub stands in, since a sound source rules out a refusal for damage.
    if some(passage) == tried {
      if send_first(edit out, begun, dubs) { return }
      fail videos.damaged()
    }

    tried = passage
  }
}

fn no_source() -> error.Error {
  error.conflict(
    "No source holds all of this passage. GET /files/:id/pull lists the pieces that make it up.",
    code: "no_source",
  )
}

// Sends the first of the sources that's sound, and returns whether there was one.
fn send_first(edit out: Stream, begun: Download, sources: [Candidate]) -> Bool {
  for done, source in sources {
    invariant every earlier in sources[..done] { send(best: earlier) returned false }

    if send(edit out, begun, source) { return true }
  }

  false
}

// Returns false, with nothing sent, if the candidate's file is damaged or has been removed.
fn send(edit out: Stream, begun: Download, best: Candidate) -> Bool {
  claim if succeeds {
    result == any videos.open(_) returned opened { opened is :sound(_) }
  }

  // It's the candidate's file whose checks are looked at.
  claim before Download.finish(_, _, _, files) { files.has(best.file) }

  // It asks the disk for just the candidate's bytes.
  claim before videos.open(file) { file == best.file }
  claim before io.File.read_with(_, at, max_bytes, _) {
    at == best.bytes.start and at + max_bytes == best.bytes.end
  }

  :sound(video) = videos.open(best.file) else return false
  head = http.download("{best.file}-{best.frames.start}-{best.frames.end}", [])
    .header("x-source-file", best.file)
    .header("x-source-frames", "{best.frames.start}..{best.frames.end}")
    .header("x-source-bytes", "{best.bytes.start}..{best.bytes.end}")

  size = best.bytes.size()
  out.send_with(head, to => {
    to.set_length(size)
    video.fail_if_changed(() => {
      // This sends the status, so a video that fails from here on breaks the download off. It
      // mustn't be refused for damage, since another source may hold the passage.
      to.add_now([])
      video.read_with(at: best.bytes.start, max_bytes: size, chunk => {
        is_last = to.size_so_far + chunk.size == size
        if is_last { begun.finish(edit to, chunk, [best.file]) } else { to.add(chunk) }
      })
    })
  })

  true
}
