// The routes by which a producer gets any passage of a program from its sources, across its cuts.
import json { Json }
import server/http { Request, Response, SignedIn }
import server/verbs { Verbs }
import ./comparison { compare_with_sources }
import ./frames { Span }
import ./inputs { passage_of }
import ./pieces { Handles, Piece }
import ./state { State, database }
import ./videos

pub fn add_routes(edit router: http.Router<Text>) { router.read("GET /files/:id/pull", show) }

data Selection is http.Query { start: Size, end: Size, handles: Handles = 0 }

// `frames` and `bytes` are the program's.
data Pull is Json { frames: Span, bytes: Span, pieces: List<Piece> }

// A pull, and the files whose damage could change it.
data Plan { pull: Pull, depends_on: List<Text> }

fn plan_pull(state: State, damaged: Set<Text>, id: Str, selection: Selection) -> Plan {
  frames = passage_of(state, id, selection.start, selection.end)
  found = compare_with_sources(state, id)
  holders = found.related.filter(source => source.matches.any(it => it.frames.overlaps(frames)))
  Plan {
    pull: Pull {
      frames,
      bytes: found.frames.extent(frames).bytes,
      pieces: pieces.cut(state, damaged, id, found, frames, selection.handles),
    },
    depends_on: holders.map(source => source.id) + [id],
  }
}

// Only a comparison shows which videos matter, and they may change while it runs. So this takes
// them for sound, looks afterward, and plans again if it was wrong. To only choose again would miss
// a source that was added meanwhile.
fn read_plan(request: Request, id: Str, selection: Selection) -> Frozen<Plan> {
  var damaged = Set<Text>()
  loop {
    plan = database.read(request, state => Frozen.of(plan_pull(state, damaged, id, selection)))
    unsound = videos.unsound_among(plan.depends_on)
    if plan.depends_on.all(file => unsound.has(file) == damaged.has(file)) { return plan }
    damaged = unsound
  }
}

fn show(_: SignedIn<Text>, request: Request, id: Str, selection: Selection) -> Response {
  plan = read_plan(request, id, selection)
  request.compute(() => http.json_of(200, plan.pull))
}
