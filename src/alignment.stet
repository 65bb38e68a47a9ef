// What a match is, and how to find the matches between two files once they're lined up.
import ./frames { Span }

pub type MinRun = Int where 1 <= it <= 1_000_000
pub type MaxMismatches = Int where 0 <= it <= 1_000_000

pub data MatchRule { min_run: MinRun, max_mismatches: MaxMismatches }

// A frame of the file that's being asked about. Whether it's filler depends only on its
// fingerprint, so a frame of another file that equals it is filler too. `is_common` is set if it's
// filler only because of the number of files that have it.
pub data Picture { fingerprint: u64, is_filler: Bool, is_common: Bool = false }

// Our `frames` are the other file's from `frames.start + shift` on.
pub data Match { frames: Span, shift: Int, agreeing: Size, mismatches: Size }

// Returns the same match, as the other file sees it.
pub fn Match.reversed(self) -> Match {
  Match { ..self, frames: @frames.shifted(@shift), shift: -@shift }
}

// Two files, lined up so that our frame 0 is opposite their frame `shift`, which may be negative.
pub data Alignment { ours: [Picture], theirs: [u64], shift: Int }

pub spec fn Alignment.has_opposite(self, frame: Int) -> Bool {
  0 <= frame < @ours.size and 0 <= frame + @shift < @theirs.size
}

pub spec fn Alignment.agrees(self, frame: Int) -> Bool {
  @has_opposite(frame)
    and @ours[frame].fingerprint == @theirs[frame + @shift]
    and not @ours[frame].is_filler
}

pub spec fn Alignment.differs(self, frame: Int) -> Bool {
  @has_opposite(frame) and @ours[frame].fingerprint != @theirs[frame + @shift]
}

pub spec fn Alignment.agreeing(self, start: Int, end: Int) -> Int {
  range_list(start, end).count(frame => @agrees(frame))
}

pub spec fn Alignment.mismatches(self, start: Int, end: Int) -> Int {
  range_list(start, end).count(frame => @differs(frame))
}

// The definition of a match. Filler that both files have neither counts for it nor against it.
pub spec fn Alignment.is_match(self, rule: MatchRule, start: Int, end: Int) -> Bool {
  start < end
    and @agrees(start)
    and @agrees(end - 1)
    and @agreeing(start, end) >= rule.min_run
    and @mismatches(start, end) <= rule.max_mismatches
}

pub spec fn Alignment.confirms(self, rule: MatchRule, found: Match) -> Bool {
  found.shift == @shift
    and @is_match(rule, found.frames.start, found.frames.end)
    and found.agreeing == @agreeing(found.frames.start, found.frames.end)
    and found.mismatches == @mismatches(found.frames.start, found.frames.end)
}

proof fn Alignment.counts_add_up(self, start: Int, middle: Int, end: Int) {
  require start <= middle <= end
  claim @agreeing(start, end) == @agreeing(start, middle) + @agreeing(middle, end)
  claim @mismatches(start, end) == @mismatches(start, middle) + @mismatches(middle, end)
  claim @agreeing(start, middle) >= 0 and @mismatches(middle, end) >= 0
}

pub spec fn is_within_any(start: Int, end: Int, matches: [Match]) -> Bool {
  any found in matches { found.frames.start <= start and end <= found.frames.end }
}

pub spec fn is_covered(frame: Int, matches: [Match]) -> Bool {
  any found in matches { found.frames.has(frame) }
}

type Verdict = agrees | differs | same_filler

fn Alignment.verdict(self, frame: Size) -> Verdict {
  picture = @ours[frame]
  if picture.fingerprint != @theirs[frame + @shift] {
    :differs
  } else if picture.is_filler {
    :same_filler
  } else {
    :agrees
  }
}

fn add_or_lengthen(edit matches: List<Match>, longest: Match) {
  proved require every found in matches { found.frames.end <= longest.frames.end }
  claim every found in matches { found == longest or (old matches).has(found) }
  claim every start: Int, end: Int {
    if is_within_any(start, end, old matches)
        or (longest.frames.start <= start and end <= longest.frames.end) {
      is_within_any(start, end, matches)
    }
  }

  if matches.last()?.frames.start == some(longest.frames.start) { _ = matches.pop() }
  matches.push(longest)
}

// `end` is the first frame that a scan didn't look at.
pub data Scan { matches: List<Match>, end: Size }

// Returns the matches from `seed` on that aren't part of a longer one, in order. It stops at the
// first gap that has too many mismatches for any match to cross. Where the mismatches are spread
// out, the matches overlap, and each keeps within the allowance.
pub fn Alignment.scan(self, rule: MatchRule, seed: Size) -> Scan {
  proved require @agrees(seed)
  claim seed < result.end
  claim every found in result.matches { @confirms(rule, found) }
  claim every start: Int, end: Int {
    if seed <= start < result.end and @is_match(rule, start, end) {
      is_within_any(start, end, result.matches)
    }
  }

  limit = min(@ours.size, @theirs.size - @shift)

  // The window runs from `first`, the earliest agreeing frame that the allowance reaches back to.
  var first = seed, agreeing = 0, mismatches = 0, matches = List<Match>()
  for frame in seed..limit {
    invariant seed <= first <= frame and @agrees(first)
    invariant agreeing == @agreeing(first, frame)
    invariant mismatches == @mismatches(first, frame) <= rule.max_mismatches
    invariant every start in seed..first {
      if @agrees(start) { @mismatches(start, frame) > rule.max_mismatches }
    }

    invariant every found in matches { @confirms(rule, found) and found.frames.end <= frame }
    invariant every start: Int, end: Int {
      if seed <= start and end <= frame and @is_match(rule, start, end) {
        is_within_any(start, end, matches)
      }
    }

    match @verdict(frame) {
      :same_filler => {}
      :agrees => {
        agreeing += 1

        // Any match that ends here lies within the window.
        prove every start in seed..=frame {
          if @is_match(rule, start, frame + 1) { first <= start and agreeing >= rule.min_run }
        } by {
          @counts_add_up(start, frame, frame + 1)
          if first <= start { @counts_add_up(first, start, frame + 1) }
        }

        if agreeing >= rule.min_run {
          frames = Span { start: first, end: frame + 1 }
          add_or_lengthen(edit matches, Match { frames, shift: @shift, agreeing, mismatches })
        }
      }
      :differs => {
        mismatches += 1
        while mismatches > rule.max_mismatches or @verdict(first) is not :agrees {
          invariant seed <= first <= frame
          invariant agreeing == @agreeing(first, frame + 1)
          invariant mismatches == @mismatches(first, frame + 1)
          invariant every start in seed..first {
            if @agrees(start) { @mismatches(start, frame + 1) > rule.max_mismatches }
          }

          match @verdict(first) {
            :same_filler => {}
            :agrees => agreeing -= 1
            :differs => mismatches -= 1
          }

          first += 1
          if first > frame {
            // No match can cross this gap.
            prove every start in seed..=frame, end in frame + 1..=limit {
              not @is_match(rule, start, end)
            } by {
              @counts_add_up(start, frame + 1, end)
            }

            return Scan { matches, end: frame + 1 }
          }
        }
      }
    }
  }

  Scan { matches, end: limit }
}
