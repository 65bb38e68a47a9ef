// Compares one file with the rest of the archive. Nothing is cached, so every answer follows the
// files, marks and policy as they are.
import error
import ./alignment { Alignment, Match, MatchRule, Picture }
import ./census { Census, are_pictures_of }
import ./frames { Frames }
import ./search { Budget, Subject, TooRepetitive }
import ./state { Kind, State }

// Another file, and its matches with the subject.
pub data Related { id: Text, frames: Frozen<Frames>, matches: List<Match> }

// `related` is in the order that the files were uploaded, and has only those with a match.
pub data Comparison { frames: Frozen<Frames>, pictures: List<Picture>, related: List<Related> }

// This is a few seconds' work, and enough for a still that's held for eight minutes in two files.
const steps_per_comparison = 500_000_000

// Whether each match with `other` meets the rule.
spec fn is_confirmed(other: Related, pictures: [Picture], rule: MatchRule) -> Bool {
  every found in other.matches {
    Alignment { ours: pictures, theirs: other.frames.fingerprints, shift: found.shift }.confirms(
      rule, found,
    )
  }
}

// Finds the matches between the file `id` and each other file of the given kinds.
pub fn compare(
  state: State,
  id: Str,
  kinds: [Kind],
  steps: Size = steps_per_comparison,
) -> Comparison {
  claim if succeeds {
    every other in result.related {
      other.id != id
        and state.frames.get(other.id) == some(other.frames)
        and is_confirmed(other, result.pictures, MatchRule {
          min_run: state.policy.min_run,
          max_mismatches: state.policy.max_mismatches,
        })
    }
  }

  claim if succeeds {
    state.frames.get(id) == some(result.frames)
      and are_pictures_of(result.pictures, result.frames.fingerprints, state)
  }

  frames = state.frames_of(id)
  Census { pictures, overlaps } = Census(state, frames.fingerprints)
  subject = Subject(pictures)
  rule = state.policy.match_rule()
  var related = List<Related>(), budget = Budget { steps }
  for other in overlaps {
    if other.id == id or not could_match(subject, other.shared, rule) { continue }
    file = state.files.get(other.id) else panic("frames belong to a file")
    if not kinds.has(file.kind) { continue }

    matches = subject.matches(other.frames.fingerprints, rule, edit budget) catch e {
      fail refusal(e)
    }

    if not matches.is_empty() {
      related.push(Related { id: other.id, frames: other.frames, matches })
    }
  }

  Comparison { frames, pictures: subject.pictures, related }
}

pub fn compare_with_sources(state: State, program_id: Str) -> Comparison {
  if error.found(state.files.get(program_id)).kind is not :program {
    fail error.conflict("Only a program can be traced.", code: "not_a_program")
  }

  compare(state, program_id, [:source])
}

// Most files share only filler or a stray frame with the subject, and needn't be searched.
fn could_match(subject: Subject, shared: [u64], rule: MatchRule) -> Bool {
  shared.sum(fingerprint => subject.places.get(fingerprint)?.size else 0) >= rule.min_run
}

fn refusal(problem: TooRepetitive) -> error.Error {
  error.new(
    422,
    "There are too many ways to line up the frames near {problem.frame}. If they show a still or a loop, an archivist can mark it as filler.",
    code: "too_repetitive",
  )
}
