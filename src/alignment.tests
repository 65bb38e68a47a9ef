import ./sketches { fingerprints, pictures }

const rule = MatchRule { min_run: 4, max_mismatches: 2 }

fn scanned(ours: Str, theirs: Str) -> Scan {
  Alignment { ours: pictures(ours), theirs: fingerprints(theirs), shift: 0 }.scan(rule, 0)
}

fn spans(ours: Str, theirs: Str) -> List<(Int, Int)> {
  scanned(ours, theirs).matches.map(found => (Int(found.frames.start), Int(found.frames.end)))
}

test "a match needs the whole run length" {
  expect spans("abcd", "abcd") == [(0, 4)]
  expect spans("abc", "abcd") == []
  expect spans("abXd", "abcd") == []
}

test "an overlay may use up the allowed mismatches, and no more" {
  expect scanned("abXXef", "abcdef").matches
    == [Match { frames: Span { start: 0, end: 6 }, shift: 0, agreeing: 4, mismatches: 2 }]
  expect scanned("abXXXfghi", "abcdefghi") == Scan { matches: [], end: 5 }
}

test "a match doesn't end on a mismatch or on filler" {
  expect spans("abcdXX", "abcdef") == [(0, 4)]
  expect spans("abcd..", "abcd..") == [(0, 4)]
}

test "a shot with several overlays is covered by matches that overlap" {
  expect spans("abcXXfghXXklm", "abcdefghijklm") == [(0, 8), (5, 13)]
}

test "shared filler neither makes a match nor breaks one" {
  expect spans("a......b##c", "a......b##c") == []
  expect spans("ab......cd", "ab......cd") == [(0, 10)]
}

test "filler in place of footage is a mismatch" { expect spans("ab...fg", "abcdefg") == [] }
