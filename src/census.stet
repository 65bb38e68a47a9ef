// Finds where one file's fingerprints appear in the archive, and so which of them are filler.
import ./alignment { Picture }
import ./filler { Mark, Treatment, Usage, is_common, is_filler }
import ./frames { Frames }
import ./sieve { Sieve }
import ./state { State }

spec fn files_with(state: State, fingerprint: u64) -> Int {
  state.frames.entries().count(entry => entry.1.fingerprints.has(fingerprint))
}

spec fn rules_on(mark: Mark, fingerprint: u64, treat_as: Treatment) -> Bool {
  mark.treat_as == treat_as and mark.fingerprints.has(fingerprint)
}

spec fn is_marked(state: State, fingerprint: u64, treat_as: Treatment) -> Bool {
  any id: Text {
    state.marks.row(id) is some(mark) and rules_on(mark, fingerprint, treat_as)
  }
}

// The definition of filler, in terms of what the archive stores.
pub spec fn counts_as_filler(state: State, fingerprint: u64) -> Bool {
  opaque
  fingerprint == 0
    or is_marked(state, fingerprint, :filler)
    or (files_with(state, fingerprint) >= state.policy.common_in_files
      and not is_marked(state, fingerprint, :footage))
}

// Whether it's filler only because of the number of files that have it.
pub spec fn counts_as_common(state: State, fingerprint: u64) -> Bool {
  opaque
  fingerprint != 0
    and not is_marked(state, fingerprint, :filler)
    and not is_marked(state, fingerprint, :footage)
    and files_with(state, fingerprint) >= state.policy.common_in_files
}

// Whether these are the pictures of a file that has those fingerprints.
pub spec fn are_pictures_of(pictures: [Picture], fingerprints: [u64], state: State) -> Bool {
  pictures.size == fingerprints.size and every frame, picture in pictures {
    picture.fingerprint == fingerprints[frame]
      and picture.is_filler == counts_as_filler(state, fingerprints[frame])
      and picture.is_common == counts_as_common(state, fingerprints[frame])
  }
}

// A file, and those of our fingerprints that it has.
pub data Overlap { id: Text, frames: Frozen<Frames>, shared: List<u64> }

pub spec fn Overlap.is_with(self, ours: [u64]) -> Bool {
  @shared.all_distinct(fingerprint => fingerprint) and every fingerprint: u64 {
    @shared.has(fingerprint) == (ours.has(fingerprint) and @frames.fingerprints.has(fingerprint))
  }
}

// Whether there's an overlap for each file that has frames, in the order of their ids.
pub spec fn are_overlaps_with(overlaps: [Overlap], ours: [u64], state: State) -> Bool {
  files = state.frames.entries()
  overlaps.size == files.size and every i, overlap in overlaps {
    overlap.id == files[i].0 and identical(overlap.frames, files[i].1) and overlap.is_with(ours)
  }
}

pub data Census { pictures: List<Picture>, overlaps: List<Overlap> }

pub fn Census.new(state: State, ours: [u64]) -> Census {
  claim are_pictures_of(result.pictures, ours, state)
  claim are_overlaps_with(result.overlaps, ours, state)

  sieve = Sieve(ours)
  overlaps = state.frames.all().to_list().map(((id, frames)) => {
    Overlap { id, frames, shared: sieve.shared_with(frames.fingerprints) }
  })

  var usages = count_files(overlaps)
  note_marks(edit usages, state, sieve)
  prove every fingerprint in ours {
    overlaps.count(overlap => overlap.shared.has(fingerprint)) == files_with(state, fingerprint)
  } by {
    counts_agree(overlaps, state.frames.entries(), fingerprint)
  }

  pictures = ours.map(fingerprint => {
    usage = usage_of(usages, fingerprint)
    Picture {
      fingerprint,
      is_filler: is_filler(fingerprint, usage, state.policy),
      is_common: is_common(fingerprint, usage, state.policy),
    }
  })

  Census { pictures, overlaps }
}

proof fn counts_agree(overlaps: [Overlap], files: [(Text, Frozen<Frames>)], fingerprint: u64) {
  require overlaps.size == files.size
  require every i, overlap in overlaps {
    overlap.shared.has(fingerprint) == files[i].1.fingerprints.has(fingerprint)
  }

  claim overlaps.count(overlap => overlap.shared.has(fingerprint))
    == files.count(entry => entry.1.fingerprints.has(fingerprint))
}

fn usage_of(usages: Map<u64, Usage>, fingerprint: u64) -> Usage {
  usages.get(fingerprint) else Usage {}
}

fn count_files(overlaps: [Overlap]) -> Map<u64, Usage> {
  proved require every overlap in overlaps {
    overlap.shared.all_distinct(fingerprint => fingerprint)
  }

  claim every fingerprint: u64 {
    usage = usage_of(result, fingerprint)
    usage.files == overlaps.count(overlap => overlap.shared.has(fingerprint))
      and not usage.is_marked_filler
      and not usage.is_marked_footage
  }

  var usages = Map<u64, Usage>()
  for overlap in overlaps { count_file(edit usages, overlap.shared) }

  usages
}

fn count_file(edit usages: Map<u64, Usage>, shared: [u64]) {
  proved require shared.all_distinct(fingerprint => fingerprint)
  claim every fingerprint: u64 {
    (was, now) = (usage_of(old usages, fingerprint), usage_of(usages, fingerprint))
    now.files == was.files + Int(shared.has(fingerprint))
      and now == Usage { ..was, files: now.files }
  }

  for done, fingerprint in shared {
    invariant every other: u64 {
      (was, now) = (usage_of(old usages, other), usage_of(usages, other))
      now.files == was.files + Int(shared[..done].has(other))
        and now == Usage { ..was, files: now.files }
    }

    usages.get_or_insert(fingerprint, Usage {}).files += 1
  }
}

spec fn gains_marks(was: Usage, now: Usage, as_filler: Bool, as_footage: Bool) -> Bool {
  now.files == was.files
    and now.is_marked_filler == (was.is_marked_filler or as_filler)
    and now.is_marked_footage == (was.is_marked_footage or as_footage)
}

fn note_marks(edit usages: Map<u64, Usage>, state: State, sieve: Sieve) {
  claim every fingerprint in sieve.members {
    gains_marks(
      usage_of(old usages, fingerprint),
      usage_of(usages, fingerprint),
      is_marked(state, fingerprint, :filler),
      is_marked(state, fingerprint, :footage),
    )
  }

  for row in state.marks.all() {
    invariant every fingerprint in sieve.members {
      gains_marks(
        usage_of(old usages, fingerprint),
        usage_of(usages, fingerprint),
        is_marked_so_far(state, _rest.rows_left(), fingerprint, :filler),
        is_marked_so_far(state, _rest.rows_left(), fingerprint, :footage),
      )
    }

    mark = row.value()
    note_mark(edit usages, sieve.shared_with(mark.fingerprints), mark.treat_as)
  }
}

spec fn is_marked_so_far(
  state: State,
  left: SpecMap<Text, Mark>,
  fingerprint: u64,
  treat_as: Treatment,
) -> Bool {
  any id: Text {
    not left.has(id) and state.marks.row(id) is some(mark) and rules_on(mark, fingerprint, treat_as)
  }
}

fn note_mark(edit usages: Map<u64, Usage>, marked: [u64], treat_as: Treatment) {
  claim every fingerprint: u64 {
    gains_marks(
      usage_of(old usages, fingerprint),
      usage_of(usages, fingerprint),
      treat_as is :filler and marked.has(fingerprint),
      treat_as is :footage and marked.has(fingerprint),
    )
  }

  for done, fingerprint in marked {
    invariant every other: u64 {
      gains_marks(
        usage_of(old usages, other),
        usage_of(usages, other),
        treat_as is :filler and marked[..done].has(other),
        treat_as is :footage and marked[..done].has(other),
      )
    }

    edit usage = usages.get_or_insert(fingerprint, Usage {})
    match treat_as {
      :filler => usage.is_marked_filler = true
      :footage => usage.is_marked_footage = true
    }
  }
}
