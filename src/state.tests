// These tests break each rule in `State.rules` on purpose. The routes never do, so nothing else
// would notice if a rule were weakened or removed.

import ./frames { Fingerprint, Frame }

fn one_frame(end: Size) -> Frozen<Frames> {
  Frozen.of(Frames([Frame { fingerprint: Fingerprint { bits: 1 }, offset: 0 }], end, end))
}

fn new_file(size: Size = 9) -> File {
  File {
    kind: :source,
    title: "Harbor",
    video: Video { size, sha256: "{size}" },
    uploaded_at: Moment.epoch(),
  }
}

// Returns whether the rules let this role make the edit, starting with one file, whose id is "a".
// It's sound, but has failed two checks.
fn is_allowed(role: Role, make_edit: fn(edit State)) -> Bool {
  var before = State {}
  before.files.insert("a", new_file())
  before.failed_checks.insert("a", 2)
  var after = copy before, tx = saved_state.fake_tx("ann", Moment.epoch(), role: role.level)
  make_edit(edit after)
  saved_state.run_rules(before, after, edit tx)
  tx.broken_rule is none
}

test "only archivists change the archive" {
  role = each(Role.all)
  may_change = role is not :producer
  expect is_allowed(role, state => state.files.insert("b", new_file(size: 8))) == may_change
  expect is_allowed(role, state => state.files.remove("a")) == may_change
  expect is_allowed(role, state => state.frames.put("a", one_frame(9))) == may_change
  expect is_allowed(role, state => state.policy.min_run = 1) == may_change
  expect is_allowed(role, state => { _ = state.files.update("a", it => it.checks.note_upload()) })
    == may_change
  mark = Mark { label: "Bars", treat_as: :filler, fingerprints: [1] }
  expect is_allowed(role, state => state.marks.insert("m", mark)) == may_change
}

test "a file's video never changes" {
  expect not is_allowed(:admin, state => state.files.put("a", new_file(size: 8)))
}

test "a file's video can't be deleted" {
  expect not is_allowed(:admin, state => state.loose_videos.insert("a", Moment.epoch()))
  expect not is_allowed(:admin, state => {
    state.loose_videos.insert("b", Moment.epoch())
    state.files.insert("b", new_file(size: 8))
  })
}

test "only a removed file's video is deleted" {
  expect not is_allowed(:admin, state => state.loose_videos.insert("b", Moment.epoch()))
  expect is_allowed(:admin, state => {
    state.files.remove("a")
    state.loose_videos.insert("a", Moment.epoch())
  })
}

fn fail_check(edit state: State) {
  _ = state.files.update("a", it => {
    _ = it.checks.note_check(it.checks.revision, has_passed: false, Moment.epoch())
  })
}

test "a failed check is counted, and stays counted" {
  expect not is_allowed(:admin, fail_check)
  expect is_allowed(:admin, state => {
    fail_check(edit state)
    state.failed_checks.put("a", 3)
  })

  expect not is_allowed(:admin, state => state.failed_checks.put("a", 1))
  expect not is_allowed(:admin, state => state.failed_checks.remove("a"))
}

test "a file's frames lie within its video" {
  expect not is_allowed(:admin, state => state.frames.put("a", one_frame(10)))
  expect not is_allowed(:admin, state => state.frames.put("b", one_frame(9)))
}
