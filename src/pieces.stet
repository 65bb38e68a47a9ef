// Cuts a passage of a program into pieces, and says where to get each one.
import json { Json }
import ./candidates { Candidate }
import ./comparison { Comparison, Related }
import ./frames { Extent, Frames, Span, stretches }
import ./places { Place, choose_places }
import ./state { State }

// How many spare frames an editor wants at each end of a clip.
pub type Handles = Int where 0 <= it <= 1_000

// Where to get a piece. `frames`, `bytes` and `with_handles` are in that file.
pub data Clip is Json {
  file: Text,
  title: Text,
  frames: Span,
  bytes: Span,
  differing_frames: Size,
  with_handles: Extent,
}

pub type Status = sourced | damaged | filler | untraced
pub Status is Json

// `frames` and `bytes` are in the program. It has no clip if that would come from a damaged
// program.
pub data Piece { frames: Span, bytes: Span, status: Status, clip: Clip?, underneath: Clip? }
pub Piece is Json { writes_null = true }

// `found` compares the program `id` with the sources, and `damaged` has the files not to pull from.
pub fn cut(
  state: State,
  damaged: Set<Text>,
  id: Str,
  found: Comparison,
  passage: Span,
  handles: Handles,
) -> List<Piece> {
  sound = found.related.filter(source => not damaged.has(source.id))
  lost = found.related.filter(source => damaged.has(source.id))
  shots = find_shots(found, passage, sound, lost)
  List.filled_by(shots.size, i => {
    Shot { frames, status, place } = shots[i]
    extent = found.frames.extent(frames)
    clip: Clip? = match place {
      some(it) => source_clip(state, found.frames, frames, sound[it.source], it.shift, handles)
      none if damaged.has(id) => none
      none => program_clip(state, id, extent)
    }

    underneath = place_underneath(shots, i)
      .map(it => source_clip(state, found.frames, frames, sound[it.source], it.shift, handles))
    Piece { frames, bytes: extent.bytes, status, clip, underneath }
  })
}

// A piece, before it has its clips. Its place is among the sound sources.
data Shot { frames: Span, status: Status, place: Place? }

fn find_shots(found: Comparison, passage: Span, sound: [Related], lost: [Related]) -> List<Shot> {
  places = choose_places(found.frames, passage, sound)
  is_lost = held_frames(passage, lost)
  findings = List.filled_by(passage.size(), i => {
    is_filler = found.pictures[passage.start + i].is_filler
    (status_of(places[i] is not none, is_lost[i], is_filler), places[i])
  })

  stretches(findings).map(stretch => {
    (status, place) = findings[stretch.start]
    Shot { frames: stretch.shifted(passage.start), status, place }
  })
}

table status_of(is_in_sound_source: Bool, is_in_damaged_source: Bool, is_filler: Bool) -> Status {
  true  | _     | _     => :sourced
  false | true  | _     => :damaged
  false | false | true  => :filler
  false | false | false => :untraced
}

// Returns whether any of the sources holds each frame of the passage.
fn held_frames(passage: Span, sources: [Related]) -> List<Bool> {
  var is_held = List.filled(passage.size(), false)
  for found in sources.flat_map(source => source.matches) {
    for frame in max(found.frames.start, passage.start)..min(found.frames.end, passage.end) {
      is_held[frame - passage.start] = true
    }
  }

  is_held
}

// A long caption leaves a hole in a shot, and the source has the clean pictures.
fn place_underneath(shots: [Shot], at: Size) -> Place? {
  (before, after) = (try shots.get(at - 1), try shots.get(at + 1))
  if shots[at].status is :untraced and before.place == after.place { before.place } else { none }
}

fn source_clip(
  state: State,
  program: Frames,
  piece: Span,
  source: Related,
  shift: Int,
  handles: Handles,
) -> Clip {
  Candidate { file, frames, bytes, differing_frames } = Candidate(program, piece, source, shift)
  with_handles = source.frames.extent(Span {
    start: max(frames.start - handles, 0),
    end: min(frames.end + handles, source.frames.count()),
  })

  Clip { file, title: title_of(state, file), frames, bytes, differing_frames, with_handles }
}

fn program_clip(state: State, id: Str, piece: Extent) -> Clip {
  Extent { frames, bytes } = piece
  Clip {
    file: id,
    title: title_of(state, id),
    frames,
    bytes,
    differing_frames: 0,
    with_handles: piece,
  }
}

fn title_of(state: State, id: Str) -> Text {
  state.files.get(id)?.title else panic("frames belong to a file")
}
