// Compares one file with the rest of the archive. Nothing is cached, so every answer follows the
// files, marks and policy as they are.
import error
import ./alignment { Alignment, Match, MatchRule, Picture }
import ./census { Census, Overlap, are_pictures_of, counts_as_filler }
import ./frames { Frames }
import ./search { Budget, Subject, TooRepetitive, is_reported }
import ./state { Kind, State }

// Another file, and its matches with the subject.
pub data Related { id: Text, is_dub: Bool, frames: Frozen<Frames>, matches: List<Match> }

// `related` is in the order that the files were uploaded, and has only those with a match.
pub data Comparison { frames: Frozen<Frames>, pictures: List<Picture>, related: List<Related> }

// This is a few seconds' work, and enough for a still that's held for eight minutes in two files.
const steps_per_comparison = 500_000_000

// Whether each match with `other` meets the rule.
spec fn is_confirmed(other: Related, pictures: [Picture], rule: MatchRule) -> Bool {
  every found in other.matches {
    Alignment { ours: pictures, theirs: other.frames.fingerprints, shift: found.shift }.confirms(
      rule, found,
    )
  }
}

// Whether the rule allows any match at all between the two files.
spec fn have_a_match(ours: [Picture], theirs: [u64], rule: MatchRule) -> Bool {
  any shift: Int, start: Int, end: Int {
    Alignment { ours, theirs, shift }.is_match(rule, start, end)
  }
}

// Whether each match that the rule allows with `other` lies within one that's listed.
spec fn is_complete(other: Related, ours: [Picture], rule: MatchRule) -> Bool {
  every shift: Int, start: Int, end: Int {
    if Alignment { ours, theirs: other.frames.fingerprints, shift }.is_match(rule, start, end) {
      is_reported(shift, start, end, other.matches)
    }
  }
}

pub spec fn rule_of(state: State) -> MatchRule {
  MatchRule { min_run: state.policy.min_run, max_mismatches: state.policy.max_mismatches }
}

spec fn is_wanted(state: State, other: Str, id: Str, kinds: [Kind]) -> Bool {
  other != id and state.files.row(other) is some(file) and kinds.has(file.kind)
}

spec fn lists(related: [Related], id: Str) -> Bool {
  any other in related { other.id == id }
}

// Whether each file was asked for, and has its own flag, all of its matches and no false one.
pub spec fn are_exact(
  related: [Related],
  ours: [Picture],
  state: State,
  id: Str,
  kinds: [Kind],
) -> Bool {
  every other in related {
    is_wanted(state, other.id, id, kinds)
      and state.files.row(other.id)?.is_dub == some(other.is_dub)
      and state.frames.get(other.id) == some(other.frames)
      and other.matches.size > 0
      and is_confirmed(other, ours, rule_of(state))
      and is_complete(other, ours, rule_of(state))
  }
}

// Whether they include each file that was asked for and has a match.
pub spec fn miss_no_file(
  related: [Related],
  ours: [Picture],
  state: State,
  id: Str,
  kinds: [Kind],
) -> Bool {
  every (other, theirs) in state.frames.entries() {
    if is_wanted(state, other, id, kinds)
        and have_a_match(ours, theirs.fingerprints, rule_of(state)) {
      lists(related, other)
    }
  }
}

// An upload that began later has a greater id.
pub spec fn is_in_upload_order(related: [Related]) -> Bool {
  every later in 0..related.size, earlier in 0..later { related[earlier].id < related[later].id }
}

// Finds the matches between the file `id` and each other file of the given kinds.
pub fn compare(
  state: State,
  id: Str,
  kinds: [Kind],
  steps: Size = steps_per_comparison,
) -> Comparison {
  claim if succeeds {
    state.frames.get(id) == some(result.frames)
      and are_pictures_of(result.pictures, result.frames.fingerprints, state)
  }

  claim if succeeds { are_exact(result.related, result.pictures, state, id, kinds) }
  claim if succeeds {
    miss_no_file(result.related, result.pictures, state, id, kinds)
  }

  // Two files aren't related if filler is all that they have in common.
  claim if succeeds {
    every other in result.related {
      any fingerprint in result.frames.fingerprints {
        other.frames.fingerprints.has(fingerprint) and not counts_as_filler(state, fingerprint)
      }
    }
  }

  claim if succeeds { is_in_upload_order(result.related) }

  frames = state.frames_of(id)
  Census { pictures, overlaps } = Census(state, frames.fingerprints)
  subject = Subject(pictures)
  rule = state.policy.match_rule()
  var related = List<Related>(), budget = Budget { steps }
  for done, other in overlaps {
    invariant are_exact(related, subject.pictures, state, id, kinds)
    invariant every earlier in overlaps[..done] {
      if is_wanted(state, earlier.id, id, kinds)
          and have_a_match(subject.pictures, earlier.frames.fingerprints, rule) {
        lists(related, earlier.id)
      }
    }

    invariant is_in_upload_order(related)
    invariant every listed in related, later in done..overlaps.size {
      listed.id < overlaps[later].id
    }

    if other.id == id or not could_match(subject, other, rule) { continue }
    file = state.files.get(other.id) else panic("frames belong to a file")
    if not kinds.has(file.kind) { continue }

    matches = subject.matches(other.frames.fingerprints, rule, edit budget) catch e {
      fail refusal(e)
    }

    if not matches.is_empty() {
      related.push(Related { id: other.id, is_dub: file.is_dub, frames: other.frames, matches })
    }
  }

  Comparison { frames, pictures: subject.pictures, related }
}

pub fn compare_with_sources(state: State, program_id: Str) -> Comparison {
  if error.found(state.files.get(program_id)).kind is not :program {
    fail error.conflict("Only a program can be traced.", code: "not_a_program")
  }

  compare(state, program_id, [:source])
}

// Most files share only filler or a stray frame with the subject, and needn't be searched.
fn could_match(subject: Subject, other: Overlap, rule: MatchRule) -> Bool {
  proved require has_all_shared(other, subject)
  claim result or not have_a_match(subject.pictures, other.frames.fingerprints, rule)

  prove every shift: Int, start: Int, end: Int {
    subject.lined_up(other.frames.fingerprints, shift).agreeing(start, end)
      <= frames_with(subject, other.shared).size
  } by {
    agreeing_frames_are_shared(subject, other, shift, start, end)
  }

  other.shared.sum(fingerprint => subject.places.get(fingerprint)?.size else 0) >= rule.min_run
}

spec fn has_all_shared(other: Overlap, subject: Subject) -> Bool {
  every picture in subject.pictures {
    if other.frames.fingerprints.has(picture.fingerprint) { other.shared.has(picture.fingerprint) }
  }
}

// The subject's frames that have one of these fingerprints, and aren't filler.
spec fn frames_with(subject: Subject, fingerprints: [u64]) -> [Size] {
  claim result.size == fingerprints.sum(fingerprint => subject.places.get(fingerprint)?.size else 0)
  claim every fingerprint in fingerprints {
    if subject.places.get(fingerprint) is some(frames) {
      every frame in frames { result.has(frame) }
    }
  }

  last = fingerprints.last() else return []
  frames_with(subject, fingerprints[..fingerprints.size - 1]) + (subject.places.get(last) else [])
}

proof fn agreeing_frames_are_shared(
  subject: Subject,
  other: Overlap,
  shift: Int,
  start: Int,
  end: Int,
) {
  require has_all_shared(other, subject)
  claim subject.lined_up(other.frames.fingerprints, shift).agreeing(start, end)
    <= frames_with(subject, other.shared).size

  alignment = subject.lined_up(other.frames.fingerprints, shift)
  agreeing = range_list(start, end).filter(frame => alignment.agrees(frame))
  shared = frames_with(subject, other.shared).map(frame => Int(frame))
  pigeonhole(agreeing, frame => frame, shared)
}

fn refusal(problem: TooRepetitive) -> error.Error {
  error.new(
    422,
    "There are too many ways to line up the frames near {problem.frame}. If they show a still or a loop, an archivist can mark it as filler.",
    code: "too_repetitive",
  )
}
