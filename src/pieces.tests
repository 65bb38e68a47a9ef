import ./comparison { compare }
import ./model { Archive, Lineup }
import ./sketches { bytes_of, stored }

// Returns the clip of the program's `piece` at a place, which may be the program itself.
fn model_clip(archive: Archive, id: Int, piece: Span, place: Lineup) -> Clip {
  frames = Span { start: piece.start + place.shift, end: piece.end + place.shift }
  Clip {
    file: "{place.source}",
    title: "{place.source}",
    frames,
    bytes: bytes_of(archive.files[place.source], frames),
    differing_frames: archive.differing(id, piece.start, piece.end, place.source, place.shift),
  }
}

fn model_pieces(archive: Archive, id: Int, passage: Span) -> List<Piece> {
  program = archive.files[id]
  archive.pull(id, passage.start, passage.end).map(shot => {
    frames = Span { start: shot.start, end: shot.end }
    place = shot.place else Lineup { source: id, shift: 0 }
    Piece {
      frames,
      bytes: bytes_of(program, frames),
      status: Status.from_name(shot.status) else panic("it's a status"),
      clip: if archive.files[place.source].is_damaged {
        none
      } else {
        model_clip(archive, id, frames, place)
      },
    }
  })
}

fn expect_model_pieces(archive: Archive) {
  state = stored(archive)
  damaged = Set.of(archive.ids().filter(id => archive.files[id].is_damaged).map(id => "{id}"))
  for id in archive.programs() {
    found = compare(state, "{id}", [:source])
    size = found.frames.count()
    for passage in [Span { start: 0, end: size }, Span { start: size / 3, end: size - size / 4 }] {
      expect cut(state, damaged, "{id}", found, passage) == model_pieces(archive, id, passage)
    }
  }
}

test "a passage's pieces are the model's" (seed: u64) { expect_model_pieces(Archive(seed)) }

test "the drawn archives have pieces of every kind" {
  pieces = List.filled_by(200, seed => Archive(u64(seed))).flat_map(archive => {
    archive.programs().flat_map(id => {
      model_pieces(archive, id, Span { start: 0, end: archive.files[id].reel.size })
    })
  })

  for status in Status.all { expect pieces.count(piece => piece.status == status) >= 20 }
  expect pieces.count(piece => piece.clip is none) >= 20
}
