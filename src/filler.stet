// Decides which fingerprints are filler, such as black frames and title sequences.
import json { Json }
import ./alignment { MatchRule, MaxMismatches, MinRun }

// Footage that's in two files has to be able to match, so it takes at least three to be common.
pub type CommonInFiles = Int where it >= 3

// The numbers that archivists can tune.
pub data Policy is Json {
  min_run: MinRun,
  max_mismatches: MaxMismatches,
  common_in_files: CommonInFiles,
}

pub const first_policy = Policy { min_run: 25, max_mismatches: 5, common_in_files: 10 }

pub fn Policy.match_rule(self) -> MatchRule {
  MatchRule { min_run: @min_run, max_mismatches: @max_mismatches }
}

pub type Treatment = filler | footage
pub Treatment is Json

// An archivist's ruling on some fingerprints, wherever they appear.
pub data Mark { label: Text, treat_as: Treatment, fingerprints: List<u64> }

// What the archive knows of one fingerprint.
pub data Usage { files: Size = 0, is_marked_filler: Bool = false, is_marked_footage: Bool = false }

const black: u64 = 0

pub fn is_filler(fingerprint: u64, usage: Usage, policy: Policy) -> Bool {
  claim if fingerprint == 0 or usage.is_marked_filler { result }
  claim if usage.files >= policy.common_in_files and not usage.is_marked_footage { result }

  // However the policy is set, a picture in just one or two files isn't dismissed as filler.
  claim if result and usage.files <= 2 { fingerprint == 0 or usage.is_marked_filler }

  fingerprint == black or usage.is_marked_filler or is_common(fingerprint, usage, policy)
}

// Whether it's filler only because so many files have it. That may be a title sequence or a famous
// shot, and nobody has said which.
pub fn is_common(fingerprint: u64, usage: Usage, policy: Policy) -> Bool {
  is_marked = usage.is_marked_filler or usage.is_marked_footage
  fingerprint != black and not is_marked and usage.files >= policy.common_in_files
}
