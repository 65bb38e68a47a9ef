import ./comparison { compare }
import ./model { Archive, Lineup, Upload }
import ./sketches { bytes_of, stored }

// Returns the clip of the program's `piece` at a place, which may be the program itself.
fn model_clip(archive: Archive, id: Int, piece: Span, place: Lineup, handles: Int) -> Clip {
  file = archive.files[place.source]
  frames = Span { start: piece.start + place.shift, end: piece.end + place.shift }
  var wider = frames
  for _ in 0..if place.source == id { 0 } else { handles } {
    if wider.start > 0 { wider = Span { ..wider, start: wider.start - 1 } }
    if wider.end < file.reel.size { wider = Span { ..wider, end: wider.end + 1 } }
  }

  Clip {
    file: "{place.source}",
    title: "{place.source}",
    frames,
    bytes: bytes_of(file, frames),
    differing_frames: archive.differing(id, piece.start, piece.end, place.source, place.shift),
    with_handles: Extent { frames: wider, bytes: bytes_of(file, wider) },
  }
}

fn model_pieces(archive: Archive, id: Int, passage: Span, handles: Int) -> List<Piece> {
  archive.pull(id, passage.start, passage.end).map(shot => {
    frames = Span { start: shot.start, end: shot.end }
    place = shot.place else Lineup { source: id, shift: 0 }
    Piece {
      frames,
      bytes: bytes_of(archive.files[id], frames),
      status: PieceStatus.from_name(shot.status) else panic("it's a status"),
      clip: if archive.files[place.source].is_damaged {
        none
      } else {
        model_clip(archive, id, frames, place, handles)
      },
      underneath: shot.underneath.map(under => model_clip(archive, id, frames, under, handles)),
    }
  })
}

// A drawn program hardly ever has a hole in a shot, so this adds a copy of a source that has one.
fn draw_archive(seed: u64) -> Archive {
  var archive = Archive(seed)
  reel = archive.sources().map(id => copy archive.files[id].reel).max_by(it => it.size) else ""
  if reel.size >= 5 {
    at = reel.size / 2 - 1
    archive.files.push(Upload {
      reel: reel[..at] + "XYZ" + reel[at + 3..],
      is_program: true,
      width: 2,
    })
  }

  archive
}

type FewHandles = Int where 0 <= it <= 6

test "a passage's pieces are the model's" (seed: u64, handles: FewHandles) {
  archive = each(draw_archive(seed), draw_archive(seed).with_dubs(seed))
  state = stored(archive)
  damaged = Set.of(archive.ids().filter(id => archive.files[id].is_damaged).map(id => "{id}"))
  for id in archive.programs() {
    found = compare(state, "{id}", [:source])
    size = found.frames.count()
    for passage in [Span { start: 0, end: size }, Span { start: size / 3, end: size - size / 4 }] {
      expect cut(state, damaged, "{id}", found, passage, handles)
        == model_pieces(archive, id, passage, handles)
    }
  }
}

// Returns what's underneath each piece of a program that's cut from the tape "abcdefghijkl".
fn underneath(program: Str) -> List<Text> {
  var state = sketches.new_archive()
  sketches.add(edit state, "news", :program, program)
  sketches.add(edit state, "tape", :source, "abcdefghijkl")
  found = compare(state, "news", [:source])
  cut(state, Set(), "news", found, Span { start: 0, end: program.size }, 0)
    .map(piece => piece.underneath.map(clip => "{clip.frames.start}..{clip.frames.end}") else "-")
}

test underneath {
  "abcdWXYZijkl" => ["-", "4..8", "-"]
  "abcdWXYijkl"  => ["-", "-", "-"]
  "abcd....ijkl" => ["-", "-", "-"]
  "abcdW..Zijkl" => ["-", "-", "-", "-", "-"]
}

test "the drawn archives have pieces of every kind" {
  pieces = List.filled_by(200, seed => draw_archive(u64(seed))).flat_map(archive => {
    archive.programs().flat_map(id => {
      model_pieces(archive, id, Span { start: 0, end: archive.files[id].reel.size }, 0)
    })
  })

  for status in PieceStatus.all { expect pieces.count(piece => piece.status == status) >= 20 }
  expect pieces.count(piece => piece.clip is none) >= 20
  expect pieces.count(piece => piece.underneath is not none) >= 20
}

test "in many drawn archives, a dub is passed over, and in many it stands in" {
  var passed_over = 0, stands_in = 0
  for seed in 0..200 {
    flagged = draw_archive(u64(seed)).with_dubs(u64(seed))
    var plain = copy flagged
    for edit file in plain.files { file.is_dub = false }
    for id in plain.programs() {
      size = plain.files[id].reel.size
      places = flagged.pulled_from(id, 0, size)
      if places != plain.pulled_from(id, 0, size) { passed_over += 1 }
      if places.any(place => place is some(it) and flagged.files[it.source].is_dub) {
        stands_in += 1
      }
    }
  }

  expect passed_over >= 20 and stands_in >= 20
}
