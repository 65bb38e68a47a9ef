// Cuts a passage of a program into pieces, and says where to get each one.
import json { Json }
import ./candidates { Candidate }
import ./comparison { Comparison, Related }
import ./frames { Extent, Frames, Span, stretches }
import ./places { Place, choose_places }
import ./state { State }

// Where to get a piece. `frames` and `bytes` are in that file.
pub data Clip is Json { file: Text, title: Text, frames: Span, bytes: Span, differing_frames: Size }

pub type Status = sourced | damaged | filler | untraced
pub Status is Json

// `frames` and `bytes` are in the program. It has no clip if that would come from a damaged
// program.
pub data Piece { frames: Span, bytes: Span, status: Status, clip: Clip? }
pub Piece is Json { writes_null = true }

// What neighboring frames have in common if they're in one piece.
data Finding { status: Status, place: Place? }

// `found` compares the program `id` with the sources, and `damaged` has the files not to pull from.
pub fn cut(
  state: State,
  damaged: Set<Text>,
  id: Str,
  found: Comparison,
  passage: Span,
) -> List<Piece> {
  sound = found.related.filter(source => not damaged.has(source.id))
  places = choose_places(found.frames, passage, sound)
  is_held = held_frames(passage, found.related.filter(source => damaged.has(source.id)))
  findings = List.filled_by(passage.size(), i => Finding {
    status: status_of(
      places[i] is not none,
      is_held[i],
      found.pictures[passage.start + i].is_filler,
    ),
    place: places[i],
  })

  stretches(findings).map(stretch => {
    Finding { status, place } = findings[stretch.start]
    Extent { frames, bytes } = found.frames.extent(stretch.shifted(passage.start))
    clip = match place {
      some(it) => some(source_clip(state, found.frames, frames, sound[it.source], it.shift))
      none if damaged.has(id) => none
      none =>
        some(Clip { file: id, title: title_of(state, id), frames, bytes, differing_frames: 0 })
    }

    Piece { frames, bytes, status, clip }
  })
}

table status_of(is_in_sound_source: Bool, is_in_damaged_source: Bool, is_filler: Bool) -> Status {
  true  | _     | _     => :sourced
  false | true  | _     => :damaged
  false | false | true  => :filler
  false | false | false => :untraced
}

// Returns whether any of the sources holds each frame of the passage.
fn held_frames(passage: Span, sources: [Related]) -> List<Bool> {
  var is_held = List.filled(passage.size(), false)
  for found in sources.flat_map(source => source.matches) {
    for frame in max(found.frames.start, passage.start)..min(found.frames.end, passage.end) {
      is_held[frame - passage.start] = true
    }
  }

  is_held
}

fn source_clip(state: State, program: Frames, piece: Span, source: Related, shift: Int) -> Clip {
  Candidate { file, frames, bytes, differing_frames } = Candidate(program, piece, source, shift)
  Clip { file, title: title_of(state, file), frames, bytes, differing_frames }
}

fn title_of(state: State, id: Str) -> Text {
  state.files.get(id)?.title else panic("frames belong to a file")
}
