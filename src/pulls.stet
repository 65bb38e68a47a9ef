// The routes by which a producer gets any passage of a program from its sources, across its cuts.
import error
import io
import json { Json }
import server/http { BodyWriter, Request, Response, SignedIn, Stream }
import server/verbs { Verbs }
import ./alignment { is_covered }
import ./comparison { compare, compare_with_sources }
import ./damage
import ./downloads
import ./frames { Span, tiles }
import ./inputs { passage_of }
import ./pieces { Clip, Handles, Piece }
import ./state { FailureCounts, State, database }
import ./tar

pub fn add_routes(edit router: http.Router<Text>) {
  router.read("GET /files/:id/pull", show)
  router.stream("GET /files/:id/pull/video", download)
}

data PullQuery is http.Query { start: Size, end: Size, handles: Handles = 0 }

// `frames` and `bytes` are the program's.
data Pull is Json { frames: Span, bytes: Span, pieces: List<Piece> }

// A pull, the files whose damage could change it, and when its program was uploaded.
data Plan { pull: Pull, depends_on: List<Text>, uploaded_at: Moment }

fn plan_pull(state: State, damaged: Set<Text>, id: Str, query: PullQuery) -> Plan {
  claim if succeeds {
    pull = result.pull
    pull.frames.start == query.start
      and pull.frames.end == query.end
      and tiles(pull.pieces.map(piece => piece.frames), query.start, query.end)
      and compare(state, id, [:source]) returns found
      and found.frames.are_at(pull.frames, pull.bytes)
      and every piece in pull.pieces { piece.is_exact(id, found, damaged, query.handles) }
  }

  // It names the program, and each source that holds any of the passage.
  claim if succeeds {
    result.depends_on.any(file => file == id)
      and compare(state, id, [:source]) returns found
      and every source in found.related, frame in query.start..query.end {
        if is_covered(frame, source.matches) { result.depends_on.has(source.id) }
      }
  }

  frames = passage_of(state, id, query.start, query.end)
  found = compare_with_sources(state, id)
  holders = found.related.filter(source => source.matches.any(it => it.frames.overlaps(frames)))
  Plan {
    pull: Pull {
      frames,
      bytes: found.frames.extent(frames).bytes,
      pieces: pieces.cut(state, damaged, id, found, frames, query.handles),
    },
    depends_on: holders.map(source => source.id) + [id],
    uploaded_at: error.found(state.files.get(id)).uploaded_at,
  }
}

// Only a comparison shows which videos matter, and they may change while it runs. So this takes
// them for sound, looks afterward, and plans again if it was wrong. To only choose again would miss
// a source that was added meanwhile.
fn read_plan(request: Request, id: Str, query: PullQuery) -> Frozen<Plan> {
  var damaged = Set<Text>()
  loop {
    plan = database.read(request, state => Frozen.of(plan_pull(state, damaged, id, query)))
    unsound = damage.unsound_among(plan.depends_on)
    if plan.depends_on.all(file => unsound.has(file) == damaged.has(file)) { return plan }
    damaged = unsound
  }
}

fn show(_: SignedIn<Text>, request: Request, id: Str, query: PullQuery) -> Response {
  plan = read_plan(request, id, query)
  request.compute(() => http.json_of(200, plan.pull))
}

// Some bytes of a file's video, and their name in the tar.
data Entry { name: Text, file: Text, bytes: Span }

fn Entry.new(name: Str, clip: Clip) -> Entry {
  Entry { name, file: clip.file, bytes: clip.with_handles.bytes }
}

// What a download has: its list, and then its clips.
data Bundle { list: Text, entries: List<Entry> }

spec fn bytes_named(clip: Clip?) -> [(Text, Span)] {
  if clip is some(it) { [(it.file, it.with_handles.bytes)] } else { [] }
}

// Returns none if a piece has no clip.
fn bundle_of(pull: Pull) -> Frozen<Bundle>? {
  claim (result is none) == pull.pieces.any(piece => piece.clip is none)
  claim if result is some(bundle) {
    bundle.list == json.encode(pull)
      and bundle.entries.map(entry => (entry.file, entry.bytes))
        == pull.pieces.flat_map(piece => bytes_named(piece.clip) + bytes_named(piece.underneath))
  }

  var entries = List<Entry>()
  for i, piece in pull.pieces {
    name = (i + 1).zero_pad(4)
    entries.push(Entry(name, try piece.clip))
    if piece.underneath is some(clip) { entries.push(Entry("{name}-underneath", clip)) }
  }

  Frozen.of(Bundle { list: json.encode(pull), entries })
}

fn Bundle.tar_size(self) -> Size {
  clips = @entries.sum(entry => tar.entry_size(entry.bytes.size()))
  tar.entry_size(@list.size) + clips + tar.ending.size
}

fn download(_: SignedIn<Text>, edit out: Stream, request: Request, id: Str, query: PullQuery) {
  failed_before = downloads.failure_counts()
  plan = read_plan(request, id, query)
  bundle = request.compute(() => bundle_of(plan.pull)) else {
    Log.line("damaged video: {id} has frames that no sound source holds")
    fail damage.refusal()
  }

  head = http.download("{id}-{query.start}-{query.end}.tar", [])
  out.send_with(head, to => write_tar(edit to, failed_before, bundle, plan.uploaded_at))
}

fn write_tar(edit to: BodyWriter, failed_before: FailureCounts, bundle: Bundle, modified: Moment) {
  claim before write_clip(_, _) { BodyWriter.add_now returned _ }

  // It only ends once the checks of every clip's file have been looked at.
  claim if succeeds { downloads.finish returned _ }
  claim before downloads.finish(_, _, files, _) {
    every entry in bundle.entries { files.has(entry.file) }
  }

  to.set_length(bundle.tar_size())
  downloads.send_status(edit to)
  to.add(tar.header("pull.json", bundle.list.size, modified))
  for chunk in bundle.list.bytes.chunks(1 << 16) { to.add(chunk) }
  to.add(tar.padding(bundle.list.size))

  for entry in bundle.entries {
    to.add(tar.header(entry.name, entry.bytes.size(), modified))
    write_clip(edit to, entry)
    to.add(tar.padding(entry.bytes.size()))
  }

  downloads.finish(edit to, tar.ending, bundle.entries.map(entry => entry.file), failed_before)
}

// Each video is opened for just one clip, so a pull from thousands of sources has one file open.
fn write_clip(edit to: BodyWriter, entry: Entry) {
  // It asks the disk for just the entry's bytes.
  claim if succeeds { io.File.read_with returned _ }
  claim before damage.open_if_sound(file) { file == entry.file }
  claim before io.File.read_with(_, at, max_bytes, _) {
    at == entry.bytes.start and at + max_bytes == entry.bytes.end
  }

  :sound(video) = damage.open_if_sound(entry.file) else fail damage.refusal()
  downloads.write_range(edit to, video, entry.bytes, (body, chunk) => body.add(chunk))
}
