import ./model { Limits, Reel, Run, sketch }
import ./sketches { fingerprints, pictures }

fn search(ours: Str, theirs: Str, limits: Limits, steps: Size = 1_000_000) -> List<Run> {
  rule = MatchRule { min_run: limits.min_run, max_mismatches: limits.max_mismatches }
  var budget = Budget { steps }
  Subject(pictures(ours)).matches(fingerprints(theirs), rule, edit budget).map(found => Run {
    start: found.frames.start,
    end: found.frames.end,
    shift: found.shift,
    agreeing: found.agreeing,
    mismatches: found.mismatches,
  })
}

const usual = Limits { min_run: 4, max_mismatches: 1 }

test "finds shots that were cut out of order" {
  expect search("ghij..abcd", "abcdefghij", usual).map(run => (run.start, run.end, run.shift))
    == [(6, 10, -6), (0, 4, 6)]
}

test "filler alone matches nothing" {
  expect search("....####....", "....####....", usual).is_empty()
}

test "finds just the matches that the model does" (ours: Reel, theirs: Reel, limits: Limits) {
  found = search(sketch(ours), sketch(theirs), limits)
  expected = model.longest_matches(sketch(ours), sketch(theirs), limits)
  expect found.sorted_by(run => (run.start, run.shift)) == expected
}

test "a long still runs out of steps, where footage as long doesn't" {
  expect search("abcdefghijklmnopqrstuvwxyz", "abcdefghijklmnopqrstuvwxyz", usual, 500).size == 1
  expect search("s".repeat(26), "s".repeat(26), usual, 500) fails TooRepetitive { .. }
}
