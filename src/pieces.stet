// Cuts a passage of a program into pieces, and says where to get each one.
import json { Json }
import ./alignment { is_covered }
import ./candidates { Candidate }
import ./comparison { Comparison, Related }
import ./frames { Extent, Frames, Span, differing, stretches, tiles }
import ./offers { Place }
import ./places { choose_places, holds_at, is_held, is_place_of }
import ./state { State }

// How many spare frames an editor wants at each end of a clip.
pub type Handles = Int where 0 <= it <= 1_000

// Where to get a piece. `frames`, `bytes` and `with_handles` are in that file.
pub data Clip is Json {
  file: Text,
  title: Text,
  frames: Span,
  bytes: Span,
  differing_frames: Size,
  with_handles: Extent,
}

pub type PieceStatus = sourced | damaged | filler | untraced
pub PieceStatus is Json

// `frames` and `bytes` are in the program. It has no clip if that would come from a damaged
// program.
pub data Piece { frames: Span, bytes: Span, status: PieceStatus, clip: Clip?, underneath: Clip? }
pub Piece is Json { writes_null = true }

// Whether it has the source's own offsets for a piece that's `shift` frames on, and for its
// handles.
spec fn Clip.is_cut_from(
  self,
  source: Related,
  shift: Int,
  program: Frames,
  piece: Span,
  handles: Int,
) -> Bool {
  wider = @with_handles.frames
  @file == source.id
    and @frames.start == piece.start + shift
    and @frames.end == piece.end + shift
    and source.frames.are_at(@frames, @bytes)
    and @differing_frames == differing(program, piece, source.frames, shift)
    and wider.start == max(@frames.start - handles, 0)
    and wider.end == min(@frames.end + handles, source.frames.count())
    and source.frames.are_at(wider, @with_handles.bytes)
}

spec fn is_status_of(
  status: PieceStatus,
  frame: Int,
  found: Comparison,
  damaged: Set<Text>,
) -> Bool {
  if any it in found.related { not damaged.has(it.id) and is_covered(frame, it.matches) } {
    status is :sourced
  } else if is_held(frame, found.related) {
    status is :damaged
  } else if found.pictures.get(frame)?.is_filler == some(true) {
    status is :filler
  } else {
    status is :untraced
  }
}

spec fn is_in_sound_original(frame: Int, found: Comparison, damaged: Set<Text>) -> Bool {
  any it in found.related {
    not it.is_dub and not damaged.has(it.id) and is_covered(frame, it.matches)
  }
}

// Whether each of its frames has its status, and its clips are exact and from sound files. It has
// no frame from a dub that a sound original holds.
pub spec fn Piece.is_exact(
  self,
  id: Str,
  found: Comparison,
  damaged: Set<Text>,
  handles: Int,
) -> Bool {
  has_its_status = every frame in @frames.start..@frames.end {
    is_status_of(@status, frame, found, damaged)
  }

  has_its_clip = match @clip {
    none => @status is not :sourced and damaged.has(id)
    some(clip) if @status is :sourced => any source in found.related {
      shift = clip.frames.start - @frames.start
      not damaged.has(source.id)
        and clip.is_cut_from(source, shift, found.frames, @frames, handles)
        and every frame in @frames.start..@frames.end {
          holds_at(source, shift, frame)
            and not (source.is_dub and is_in_sound_original(frame, found, damaged))
        }
    }
    some(clip) => not damaged.has(id)
      and clip.file == id
      and (clip.frames, clip.bytes, clip.differing_frames) == (@frames, @bytes, 0)
      and (clip.with_handles.frames, clip.with_handles.bytes) == (@frames, @bytes)
  }

  is_exact_underneath = if @underneath is some(clip) {
    @status is :untraced and any source in found.related {
      shift = clip.frames.start - @frames.start
      not damaged.has(source.id) and clip.is_cut_from(source, shift, found.frames, @frames, handles)
    }
  } else {
    true
  }

  found.frames.are_at(@frames, @bytes) and has_its_status and has_its_clip and is_exact_underneath
}

// `found` compares the program `id` with the sources, and `damaged` has the files not to pull from.
pub fn cut(
  state: State,
  damaged: Set<Text>,
  id: Str,
  found: Comparison,
  passage: Span,
  handles: Handles,
) -> List<Piece> {
  claim tiles(result.map(piece => piece.frames), passage.start, passage.end)
  claim every piece in result { piece.is_exact(id, found, damaged, handles) }

  sound = found.related.filter(source => not damaged.has(source.id))
  lost = found.related.filter(source => damaged.has(source.id))
  shots = find_shots(found, passage, sound, lost)
  List.filled_by(shots.size, i => {
    Shot { frames, status, place } = shots[i]
    extent = found.frames.extent(frames)
    clip: Clip? = match place {
      some(it) => source_clip(state, found.frames, frames, sound[it.source], it.shift, handles)
      none if damaged.has(id) => none
      none => program_clip(state, id, extent)
    }

    underneath = place_underneath(shots, i)
      .map(it => source_clip(state, found.frames, frames, sound[it.source], it.shift, handles))
    prove every frame in frames.start..frames.end { is_status_of(status, frame, found, damaged) }
    piece = Piece { frames, bytes: extent.bytes, status, clip, underneath }
    prove piece.is_exact(id, found, damaged, handles)
    piece
  })
}

// A piece, before it has its clips. Its place is among the sound sources.
data Shot { frames: Span, status: PieceStatus, place: Place? }

fn find_shots(found: Comparison, passage: Span, sound: [Related], lost: [Related]) -> List<Shot> {
  claim tiles(result.map(shot => shot.frames), passage.start, passage.end)
  claim every shot in result { (shot.status is :sourced) == (shot.place is not none) }
  claim every shot in result, frame in shot.frames.start..shot.frames.end {
    frame < found.pictures.size
      and is_place_of(shot.place, frame, sound)
      and shot.status
        == status_of(shot.place is not none, is_held(frame, lost), found.pictures[frame].is_filler)
  }

  places = choose_places(found.frames, passage, sound)
  is_lost = held_frames(passage, lost)
  findings = List.filled_by(passage.size(), i => {
    is_filler = found.pictures[passage.start + i].is_filler
    (status_of(places[i] is not none, is_lost[i], is_filler), places[i])
  })

  stretches(findings).map(stretch => {
    (status, place) = findings[stretch.start]
    Shot { frames: stretch.shifted(passage.start), status, place }
  })
}

table status_of(
  is_in_sound_source: Bool,
  is_in_damaged_source: Bool,
  is_filler: Bool,
) -> PieceStatus {
  true  | _     | _     => :sourced
  false | true  | _     => :damaged
  false | false | true  => :filler
  false | false | false => :untraced
}

// Returns whether any of the sources holds each frame of the passage.
fn held_frames(passage: Span, sources: [Related]) -> List<Bool> {
  claim result.size == passage.size()
  claim every i, it in result { it == is_held(passage.start + i, sources) }

  var held = List.filled(passage.size(), false)
  matches = sources.flat_map(source => source.matches)
  for done, found in matches {
    invariant every i, it in held { it == is_covered(passage.start + i, matches[..done]) }

    for frame in max(found.frames.start, passage.start)..min(found.frames.end, passage.end) {
      held[frame - passage.start] = true
    }
  }

  held
}

// A long caption leaves a hole in a shot, and the source has the clean pictures.
fn place_underneath(shots: [Shot], at: Size) -> Place? {
  (before, after) = (try shots.get(at - 1), try shots.get(at + 1))
  if shots[at].status is :untraced and before.place == after.place { before.place } else { none }
}

fn source_clip(
  state: State,
  program: Frames,
  piece: Span,
  source: Related,
  shift: Int,
  handles: Handles,
) -> Clip {
  claim result.is_cut_from(source, shift, program, piece, handles)

  Candidate { file, frames, bytes, differing_frames } = Candidate(program, piece, source, shift)
  with_handles = source.frames.extent(Span {
    start: max(frames.start - handles, 0),
    end: min(frames.end + handles, source.frames.count()),
  })

  Clip { file, title: title_of(state, file), frames, bytes, differing_frames, with_handles }
}

fn program_clip(state: State, id: Str, piece: Extent) -> Clip {
  Extent { frames, bytes } = piece
  Clip {
    file: id,
    title: title_of(state, id),
    frames,
    bytes,
    differing_frames: 0,
    with_handles: piece,
  }
}

fn title_of(state: State, id: Str) -> Text {
  state.files.get(id)?.title else panic("frames belong to a file")
}
