// Finds the matches between two files, however they line up.
import ./alignment { Alignment, Match, MatchRule, Picture }

// The file that's being asked about. `places` has the frames at which each fingerprint appears,
// except for filler, which can't start a match.
pub type Subject { pub readonly pictures: List<Picture>, pub readonly places: Map<u64, List<Size>> }
  claim is_index_of(@places, @pictures)

spec fn is_index_of(places: Map<u64, List<Size>>, pictures: [Picture]) -> Bool {
  (every fingerprint, frames in places {
    every frame in frames {
      frame < pictures.size
        and pictures[frame].fingerprint == fingerprint
        and not pictures[frame].is_filler
    }
  })
    and every frame, picture in pictures {
      picture.is_filler or (places.get(picture.fingerprint) is some(frames) and frames.has(frame))
    }
}

pub fn Subject.new(take pictures: List<Picture>) -> Subject {
  claim result.pictures == old pictures

  var places = Map<u64, List<Size>>()
  for frame, picture in pictures {
    invariant is_index_of(places, pictures[..frame])

    if not picture.is_filler { places.get_or_insert(picture.fingerprint, []).push(frame) }
  }

  Subject { pictures, places }
}

// A still that's held in both files lines up in every possible way, so the work grows with the
// square of its length. A search that runs out of steps fails, and never gives part of the answer.
pub type Budget { pub steps: Size }

// The search ran out of steps at this frame of the subject.
pub data TooRepetitive { frame: Size }

// A match is kept and reported, so it costs more than the comparisons that found it.
const steps_per_match = 100

fn Budget.spend(edit self, steps: Size, frame: Size) {
  if steps > @steps { fail TooRepetitive { frame } }
  @steps -= steps
}

pub spec fn Subject.lined_up(self, theirs: [u64], shift: Int) -> Alignment {
  Alignment { ours: @pictures, theirs, shift }
}

pub spec fn is_reported(shift: Int, start: Int, end: Int, matches: [Match]) -> Bool {
  any found in matches {
    found.shift == shift and found.frames.start <= start and end <= found.frames.end
  }
}

// Whether `matches` covers each match that starts before their frame `done`, or in a part that has
// been scanned.
spec fn Subject.has_reported(
  self,
  theirs: [u64],
  rule: MatchRule,
  done: Int,
  scanned_to: Map<Int, Size>,
  matches: [Match],
) -> Bool {
  every shift: Int, start: Int, end: Int {
    if @lined_up(theirs, shift).is_match(rule, start, end)
        and (start + shift < done or start < (scanned_to.get(shift) else 0)) {
      is_reported(shift, start, end, matches)
    }
  }
}

// Returns every match that isn't part of a longer one at the same shift.
pub fn Subject.matches(self, theirs: [u64], rule: MatchRule, edit budget: Budget) -> List<Match> {
  claim if succeeds {
    every found in result { @lined_up(theirs, found.shift).confirms(rule, found) }
  }

  claim if succeeds {
    every shift: Int, start: Int, end: Int {
      if @lined_up(theirs, shift).is_match(rule, start, end) {
        is_reported(shift, start, end, result)
      }
    }
  }

  var matches = List<Match>(), scanned_to = Map<Int, Size>()
  for their_frame, fingerprint in theirs {
    invariant every found in matches { @lined_up(theirs, found.shift).confirms(rule, found) }
    invariant @has_reported(theirs, rule, their_frame, scanned_to, matches)

    seeds = @places.get(fingerprint) else continue
    for tried, seed in seeds {
      invariant every found in matches { @lined_up(theirs, found.shift).confirms(rule, found) }
      invariant @has_reported(theirs, rule, their_frame, scanned_to, matches)
      invariant every earlier in seeds[..tried] {
        earlier < (scanned_to.get(their_frame - earlier) else 0)
      }

      budget.spend(1, seed)
      shift = their_frame - seed
      if seed < (scanned_to.get(shift) else 0) { continue }
      scan = Alignment { ours: @pictures, theirs, shift }.scan(rule, seed)
      budget.spend(scan.end - seed, seed)
      for found in scan.matches { budget.spend(steps_per_match + found.frames.size(), seed) }
      scanned_to[shift] = scan.end
      matches.extend(scan.matches)
    }
  }

  matches
}
