// A slow, plain model of the rules in README.md, on files that are written as text. It calls none
// of the program's code.

// Few letters, so that random files share runs, repeat themselves and have filler.
pub type Letter = a | b | c | black

pub type ShortRun = Int where 1 <= it <= 4
pub type FewMismatches = Int where 0 <= it <= 2
pub data Limits { min_run: ShortRun, max_mismatches: FewMismatches }

pub type Reel = List<Letter> where 1 <= it.size <= 14

pub fn sketch(reel: Reel) -> Text {
  reel.map(letter => if letter is :black { "." } else { letter.name }).join("")
}

pub data Run { start: Int, end: Int, shift: Int, agreeing: Int, mismatches: Int }

// Tries every pair of equally long stretches.
pub fn all_matches(ours: Str, theirs: Str, limits: Limits) -> List<Run> {
  var runs = List<Run>()
  for start in 0..ours.size {
    for their_start in 0..theirs.size {
      for size in 1..=min(ours.size - start, theirs.size - their_start) {
        pairs = List.filled_by(size, i => (ours[start + i], theirs[their_start + i]))
        agrees = pairs.map(((a, b)) => a == b and a != '.')
        (agreeing, mismatches) = (agrees.count(it => it), pairs.count(((a, b)) => a != b))
        if agrees[0]
            and agrees[size - 1]
            and agreeing >= limits.min_run
            and mismatches <= limits.max_mismatches {
          runs.push(Run {
            start,
            end: start + size,
            shift: their_start - start,
            agreeing,
            mismatches,
          })
        }
      }
    }
  }

  runs
}

pub fn longest_matches(ours: Str, theirs: Str, limits: Limits) -> List<Run> {
  runs = all_matches(ours, theirs, limits)
  runs.filter(run => not runs.any(other => {
    other != run and other.shift == run.shift and other.start <= run.start and run.end <= other.end
  }))
}

// Returns the frames of `source` that frame `at` of `program` may be, by its longest matches.
pub fn places(program: Str, at: Int, source: Str, limits: Limits) -> List<Int> {
  covering = all_matches(program, source, limits).filter(run => run.start <= at < run.end)
  best = covering.filter(run => covering.all(other => other.agreeing <= run.agreeing))
  Set.of(best.map(run => at + run.shift)).keys().sorted()
}
