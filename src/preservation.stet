// The routes that show archivists which passages exist in only one file.
import json { Json }
import server/http { Request }
import server/verbs { Verbs }
import ./access { Archivist }
import ./alignment { Alignment, Match, MatchRule, Picture, is_covered }
import ./comparison { Related, are_exact, compare, miss_no_file, rule_of }
import ./damage
import ./frames { Extent }
import ./state { Kind, State, database }
import ./survival { unique_passages }

pub fn add_routes(edit router: http.Router<Text>) {
  router.read("GET /files/:id/unique", show)
  router.read("GET /unique", list)
}

data Survivors is Json { frame_count: Size, unique_frames: Size, passages: List<Extent> }

spec fn is_matched(frame: Int, ours: [Picture], theirs: [u64], rule: MatchRule) -> Bool {
  opaque
  any shift: Int, start: Int, end: Int {
    start <= frame < end and Alignment { ours, theirs, shift }.is_match(rule, start, end)
  }
}

// Whether the policy allows a match with any other sound file that covers this frame.
spec fn survives_elsewhere(
  state: State,
  damaged: Set<Text>,
  id: Str,
  ours: [Picture],
  frame: Int,
) -> Bool {
  opaque
  any (other, theirs) in state.frames.entries() {
    other != id
      and not damaged.has(other)
      and state.files.row(other) is not none
      and is_matched(frame, ours, theirs.fingerprints, rule_of(state))
  }
}

proof fn matches_show_what_survives(
  related: [Related],
  ours: [Picture],
  state: State,
  damaged: Set<Text>,
  id: Str,
  frame: Int,
) {
  require are_exact(related, ours, state, id, Kind.all),
    miss_no_file(related, ours, state, id, Kind.all)
  claim survives_elsewhere(state, damaged, id, ours, frame) == any other in related {
    not damaged.has(other.id) and is_covered(frame, other.matches)
  }

  prove every other in related {
    is_covered(frame, other.matches)
      == is_matched(frame, ours, other.frames.fingerprints, rule_of(state))
  }

  prove every other in related {
    any (key, theirs) in state.frames.entries() {
      key == other.id and theirs.fingerprints == other.frames.fingerprints
    }
  }

  prove every kind: Kind { Kind.all.has(kind) }
  prove every (key, theirs) in state.frames.entries() {
    if key != id
        and state.files.row(key) is not none
        and is_matched(frame, ours, theirs.fingerprints, rule_of(state)) {
      any other in related {
        other.id == key and other.frames.fingerprints == theirs.fingerprints
      }
    }
  }
}

fn matches_with_sound_files(related: [Related], damaged: Set<Text>) -> List<Match> {
  claim every frame: Int {
    is_covered(frame, result) == any other in related {
      not damaged.has(other.id) and is_covered(frame, other.matches)
    }
  }

  related.filter(other => not damaged.has(other.id)).flat_map(other => other.matches)
}

// `damaged` has the ids of the files that can't be counted on as a second copy.
fn survivors(state: State, damaged: Set<Text>, id: Str) -> Survivors {
  // A frame is listed just when it's footage that survives nowhere else.
  claim if succeeds {
    compare(state, id, Kind.all) returns found and every frame, picture in found.pictures {
      result.passages.any(passage => passage.frames.has(frame))
        == (not picture.is_filler
          and not survives_elsewhere(state, damaged, id, found.pictures, frame))
    }
  }

  claim if succeeds {
    state.frames.get(id) is some(ours)
      and every passage in result.passages { ours.are_at(passage.frames, passage.bytes) }
  }

  found = compare(state, id, Kind.all)
  matches = matches_with_sound_files(found.related, damaged)
  passages = unique_passages(found.pictures, matches)
  prove every frame in 0..found.pictures.size {
    survives_elsewhere(state, damaged, id, found.pictures, frame) == is_covered(frame, matches)
  } by {
    matches_show_what_survives(found.related, found.pictures, state, damaged, id, frame)
  }

  Survivors {
    frame_count: found.frames.count(),
    unique_frames: passages.sum(passage => passage.size()),
    passages: passages.map(passage => found.frames.extent(passage)),
  }
}

fn show(_: Archivist, request: Request, id: Str) -> Survivors {
  damaged = damage.unsound_files()
  database.read(request, state => survivors(state, damaged, id))
}

// Each file on a page is compared with the whole archive, so pages are short.
type FilesPerPage = Int where 1 <= it <= 50
data ShortPaging is http.Query { from: Text = "", limit: FilesPerPage = 10 }

// A file that can't be compared has the code of its `problem` in place of `unique`. It isn't left
// out, since that would look as if all of it were safe.
data Entry is Json {
  file: Text,
  kind: Kind,
  title: Text,
  is_damaged: Bool,
  unique: Survivors? = none,
  problem: Text? = none,
}

data EntryPage { files: List<Entry>, next: Text? }
EntryPage is Json { writes_null = true }

fn list(_: Archivist, request: Request, paging: ShortPaging) -> EntryPage {
  damaged = damage.unsound_files()
  database.read(request, state => {
    page = state.files.all().page(paging.from, paging.limit, (id, file) => Entry {
      file: id,
      kind: file.kind,
      title: file.title,
      is_damaged: damaged.has(id),
    })

    var files = page.items
    for edit entry in files {
      entry.unique = survivors(state, damaged, entry.file) catch e {
        entry.problem = e.client_code()
        continue
      }
    }

    EntryPage { files, next: page.next }
  })
}
