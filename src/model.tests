// A slow, plain model of the rules in README.md, on files that are written as text. It calls none
// of the program's code.
import random

// Few letters, so that random files share runs, repeat themselves and have filler.
pub type Letter = a | b | c | black

pub type ShortRun = Int where 1 <= it <= 4
pub type FewMismatches = Int where 0 <= it <= 2
pub data Limits { min_run: ShortRun, max_mismatches: FewMismatches }

pub type Reel = List<Letter> where 1 <= it.size <= 14

pub fn sketch(reel: Reel) -> Text {
  reel.map(letter => if letter is :black { "." } else { letter.name }).join("")
}

// Each of its frames takes up `width` bytes.
pub data Upload {
  reel: Text,
  is_program: Bool,
  width: Size,
  is_damaged: Bool = false,
  is_dub: Bool = false,
}

pub data Ruling { letters: Text, is_filler: Bool }

// File i has the id "i".
pub data Archive { files: List<Upload>, marks: List<Ruling>, limits: Limits, common_in_files: Int }

// Draws files that are cut from one recording, with a letter changed here and there. Tests take a
// seed, since a generated Archive hardly ever has two files of more than three frames.
pub fn Archive.new(seed: u64) -> Archive {
  var rng = random.new(seed), files = List<Upload>(), marks = List<Ruling>()
  alphabet = ".abcdefghijk"[..3 + rng.below(10)]
  recording = draw_letters(edit rng, alphabet, 20)
  for _ in 0..2 + rng.below(4) {
    var reel = ""
    for _ in 0..1 + rng.below(3) {
      start = rng.below(12)
      reel.add(recording[start..start + 1 + rng.below(8)])
    }

    for _ in 0..rng.below(3) {
      at = rng.below(reel.size)
      reel = reel[..at] + draw_letters(edit rng, alphabet, 1) + reel[at + 1..]
    }

    files.push(Upload { reel, is_program: rng.below(2) == 0, width: 1 + rng.below(3) })
  }

  for _ in 0..rng.below(4) {
    is_filler = rng.below(3) == 0
    letters = draw_letters(edit rng, alphabet, if is_filler { 2 } else { 5 })
    marks.push(Ruling { letters, is_filler })
  }

  limits = Limits { min_run: 1 + rng.below(4), max_mismatches: rng.below(3) }
  common_in_files = 3 + rng.below(4)
  for edit file in files { file.is_damaged = rng.below(4) == 0 }
  Archive { files, marks, limits, common_in_files }
}

// Returns the archive with some of its sources flagged, and two new dubs of parts of its files.
pub fn Archive.with_dubs(self, seed: u64) -> Archive {
  var rng = random.new(~seed), flagged = copy self
  for id in @sources() { flagged.files[id].is_dub = rng.below(4) == 0 }
  for _ in 0..2 {
    reel = @files[rng.below(@files.size)].reel
    flagged.files.push(Upload {
      reel: reel[rng.below(reel.size / 2 + 1)..],
      is_program: false,
      width: 2 + rng.below(3),
      is_dub: true,
    })
  }

  flagged.common_in_files += 2
  flagged
}

fn draw_letters(edit rng: random.Rng, alphabet: Str, count: Size) -> Text {
  var letters = ""
  for _ in 0..count { letters.push(alphabet[rng.below(alphabet.size)]) }
  letters
}

pub fn Archive.is_filler(self, letter: u8) -> Bool {
  rulings = @marks.filter(mark => mark.letters.bytes.has(letter))
  if letter == '.' or rulings.any(mark => mark.is_filler) { return true }
  rulings.is_empty() and @files.count(file => file.reel.bytes.has(letter)) >= @common_in_files
}

pub fn Archive.is_common(self, letter: u8) -> Bool {
  letter != '.' and @is_filler(letter) and not @marks.any(mark => mark.letters.bytes.has(letter))
}

pub fn Archive.programs(self) -> List<Int> { @ids().filter(id => @files[id].is_program) }

pub fn Archive.sources(self) -> List<Int> { @ids().filter(id => not @files[id].is_program) }

pub fn Archive.ids(self) -> List<Int> { List.filled_by(@files.size, id => Int(id)) }

pub fn Archive.matches(self, ours: Int, theirs: Int) -> List<Run> {
  filler = @files[ours].reel.bytes.filter(letter => @is_filler(letter))
  all_matches(@files[ours].reel, @files[theirs].reel, @limits, filler)
}

// Returns whether each of the file's frames is footage that no other sound file matches.
pub fn Archive.unique_frames(self, id: Int) -> List<Bool> {
  copies = @ids().filter(other => other != id and not @files[other].is_damaged)
  (reel, runs) = (@files[id].reel, copies.flat_map(other => @matches(id, other)))
  List.filled_by(reel.size, at => {
    not @is_filler(reel[at]) and not runs.any(run => run.start <= at < run.end)
  })
}

// Counts our frames from `start` to `end` that aren't the same as theirs, `shift` frames on.
pub fn Archive.differing(self, ours: Int, start: Int, end: Int, theirs: Int, shift: Int) -> Int {
  List
    .filled_by(end - start, i => start + i)
    .count(at => @files[ours].reel[at] != @files[theirs].reel[at + shift])
}

// A source, and how many frames on it has a program's frames.
pub data Lineup { source: Int, shift: Int }

// Returns where each of the program's frames from `start` to `end` is pulled from, if a sound
// source holds it. That's as if there were no dubs, and then each gap is a passage of the dubs.
pub fn Archive.pulled_from(self, id: Int, start: Int, end: Int) -> List<Lineup?> {
  sound = @sources().filter(source => not @files[source].is_damaged)
  (dubs, originals) =
    (sound.filter(it => @files[it].is_dub), sound.filter(it => not @files[it].is_dub))
  var pulled = List<Lineup?>()
  for part in @chosen_among(originals, id, start, end).chunks_by(place => place is none) {
    from = start + pulled.size
    pulled.extend(
      if part[0] is none { @chosen_among(dubs, id, from, from + part.size) } else { part }
    )
  }

  pulled
}

fn Archive.chosen_among(self, sources: [Int], id: Int, start: Int, end: Int) -> List<Lineup?> {
  runs = sources.flat_map(
    source => @matches(id, source).map(run => (Lineup { source, shift: run.shift }, run))
  )
  holders = List.filled_by(end - start, i => {
    Set.of(runs.filter(((_, run)) => run.start <= start + i < run.end).map(((place, _)) => place))
  })

  var pulled = List<Lineup?>()
  for stretch in holders.chunks_by(places => copy places) {
    (from, to) = (start + pulled.size, start + pulled.size + stretch.size)
    offers = runs
      .filter(((_, run)) => run.start < to and from < run.end)
      .map(((place, run)) => (place, @differing(id, from, to, place.source, place.shift), run))
      .sorted_by(((place, differing, run)) => {
        (differing, -@files[place.source].width, place.source, -run.agreeing, place.shift)
      })

    var chosen = offers.first()?.0
    if offers.first() is some((best, fewest, _))
        and pulled.last() is some(some(before))
        and before.source == best.source
        and stretch[0].has(before)
        and @differing(id, from, to, before.source, before.shift) <= fewest {
      chosen = before
    }

    pulled.grow_by(stretch.size, chosen)
  }

  pulled
}

// A piece of a pull. Without a place, it comes from the program.
pub data Shot { start: Int, end: Int, status: Text, place: Lineup?, underneath: Lineup? = none }

pub fn Archive.pull(self, id: Int, start: Int, end: Int) -> List<Shot> {
  lost =
    @sources().filter(source => @files[source].is_damaged).flat_map(source => @matches(id, source))
  var shots = List<Shot>()
  for i, place in @pulled_from(id, start, end) {
    at = start + i
    status = if place is not none {
      "sourced"
    } else if lost.any(run => run.start <= at < run.end) {
      "damaged"
    } else if @is_filler(@files[id].reel[at]) {
      "filler"
    } else {
      "untraced"
    }

    if edit shots.last() is some(last) and last.status == status and last.place == place {
      last.end += 1
    } else {
      shots.push(Shot { start: at, end: at + 1, status, place })
    }
  }

  for i in 1..shots.size - 1 {
    if shots[i - 1..i + 2].map(shot => shot.status) == ["sourced", "untraced", "sourced"]
        and shots[i - 1].place == shots[i + 1].place {
      shots[i].underneath = shots[i - 1].place
    }
  }

  shots
}

pub data Run { start: Int, end: Int, shift: Int, agreeing: Int, mismatches: Int }

// Tries every pair of equally long stretches.
pub fn all_matches(ours: Str, theirs: Str, limits: Limits, filler: [u8] = ".") -> List<Run> {
  var runs = List<Run>()
  for start in 0..ours.size {
    for their_start in 0..theirs.size {
      for size in 1..=min(ours.size - start, theirs.size - their_start) {
        pairs = List.filled_by(size, i => (ours[start + i], theirs[their_start + i]))
        agrees = pairs.map(((a, b)) => a == b and not filler.has(a))
        (agreeing, mismatches) = (agrees.count(it => it), pairs.count(((a, b)) => a != b))
        if agrees[0]
            and agrees[size - 1]
            and agreeing >= limits.min_run
            and mismatches <= limits.max_mismatches {
          runs.push(Run {
            start,
            end: start + size,
            shift: their_start - start,
            agreeing,
            mismatches,
          })
        }
      }
    }
  }

  runs
}

pub fn longest_matches(ours: Str, theirs: Str, limits: Limits) -> List<Run> {
  runs = all_matches(ours, theirs, limits)
  runs.filter(run => not runs.any(other => {
    other != run and other.shift == run.shift and other.start <= run.start and run.end <= other.end
  }))
}

// Returns the frames of `source` that frame `at` of `program` may be, by its longest matches.
pub fn places(program: Str, at: Int, source: Str, limits: Limits) -> List<Int> {
  best_places(all_matches(program, source, limits), at)
}

pub fn best_places(runs: [Run], at: Int) -> List<Int> {
  covering = runs.filter(run => run.start <= at < run.end)
  best = covering.filter(run => covering.all(other => other.agreeing <= run.agreeing))
  Set.of(best.map(run => at + run.shift)).keys().sorted()
}

test "in many drawn archives, what matches depends on the marks, and on what's common" {
  archives = List.filled_by(200, seed => Archive(u64(seed)))
  expect archives.count(archive => archive.matches(0, 1).size > 0) >= 60

  left_out = each("filler marks", "footage marks", "common")
  affected = archives.count(archive => {
    var changed = copy archive
    match left_out {
      "filler marks" => changed.marks.retain(mark => not mark.is_filler)
      "footage marks" => changed.marks.retain(mark => mark.is_filler)
      else => changed.common_in_files = 9
    }

    changed.matches(0, 1) != archive.matches(0, 1)
  })

  expect affected >= 10
}
