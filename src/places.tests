import random
import ./candidates
import ./comparison { compare }
import ./frames { Fingerprint, Frame, stretches }
import ./model { Archive, Lineup }
import ./sketches { add, flag, new_archive, stored }
import ./state { State }

// Returns the source and its frames for each part of the program "news", or "-" where it has none.
fn shots(state: State) -> List<Text> {
  found = compare(state, "news", [:source])
  places = choose_places(found.frames, Span { start: 0, end: found.frames.count() }, found.related)
  stretches(places).map(frames => {
    place = places[frames.start] else return "-"
    "{found.related[place.source].id} {frames.start + place.shift}..{frames.end + place.shift}"
  })
}

test "each stretch comes from its own best source, and a poorer one makes no cut" {
  var state = new_archive()
  add(edit state, "news", :program, "abcdefghQwxyz")
  add(edit state, "proxy", :source, "cdef", width: 1)
  add(edit state, "tape", :source, "abcdefgh", width: 2)
  add(edit state, "market", :source, "vwxyz")
  expect shots(state) == ["tape 0..8", "-", "market 1..5"]

  add(edit state, "master", :source, "defg", width: 3)
  expect shots(state) == ["tape 0..3", "master 0..4", "tape 7..8", "-", "market 1..5"]
}

test "a shot with many overlays is one stretch, though it has several matches" {
  var state = new_archive()
  add(edit state, "news", :program, "abXdefXhijXlmn")
  add(edit state, "proxy", :source, "abXdefghijklmn", width: 3)
  add(edit state, "tape", :source, "abcdefXhijXlmn", width: 2)
  expect shots(state) == ["tape 0..14"]
}

test "a stretch stays at its place, though a longer match begins elsewhere in the source" {
  var state = new_archive(max_mismatches: 0)
  add(edit state, "news", :program, "abcdefghij")
  add(edit state, "tape", :source, "abcdeZcdefghij")
  expect shots(state) == ["tape 0..5", "tape 9..14"]
}

test "a dub only fills the originals' gaps, and is chosen for each gap by itself" {
  var state = new_archive()
  add(edit state, "news", :program, "abcdefghijklmnop")
  add(edit state, "tape", :source, "abcdZZZZijkl", width: 1)
  add(edit state, "air", :source, "abcdefghijklmnop", width: 2)
  add(edit state, "bulky", :source, "abcdefghiZklmnZp", width: 3)
  for id in ["air", "bulky"] { flag(edit state, id) }
  expect shots(state) == ["tape 0..4", "bulky 4..8", "tape 8..12", "air 12..16"]
}

test "each frame's place is the model's, in every passage" (seed: u64) {
  var archive = each(Archive(seed), Archive(seed).with_dubs(seed))
  for edit file in archive.files { file.is_damaged = false }
  for id in archive.programs() {
    found = compare(stored(archive), "{id}", [:source])
    ids = found.related.map(source => source.id.to_int() else panic("ids are numbers"))
    for start in 0..found.frames.count() by 3 {
      for end in [(start + found.frames.count()) / 2 + 1, found.frames.count()] {
        places = choose_places(found.frames, Span { start, end }, found.related)
        expect places.map(place => place.map(it => Lineup {
          source: ids[it.source],
          shift: it.shift,
        })) == archive.pulled_from(id, start, end)
      }
    }
  }
}

// The model's frames are all one size in a file, so there a source's places never differ in bytes.
fn with_uneven_frames(source: Related, edit rng: random.Rng) -> Related {
  listed = List.filled_by(source.frames.count(), i => Frame {
    fingerprint: Fingerprint { bits: source.frames.fingerprints[i] },
    offset: 3 * i + rng.below(3),
  })

  Related { ..source, frames: Frozen.of(Frames(listed, 3 * listed.size, 3 * listed.size)) }
}

test "a frame by itself has the place that it would have as a passage" (seed: u64) {
  archive = Archive(seed)
  var rng = random.new(~seed)
  for id in archive.programs() {
    found = compare(stored(archive), "{id}", [:source])
    sources = found.related.map(source => with_uneven_frames(source, edit rng))
    for start in 0..found.frames.count() {
      frame = Span { start, end: start + 1 }
      place = choose_places(found.frames, frame, sources)[0]
      expect place.map(
        it => candidates.Candidate(found.frames, frame, sources[it.source], it.shift)
      ) == candidates.ranked(found.frames, frame, sources).first()
    }
  }
}
