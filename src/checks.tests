test "a slow check doesn't overturn a later one" {
  has_passed = each(false, true)
  var checks = Checks()
  began_at = checks.revision
  expect checks.note_check(began_at, has_passed, Moment.epoch())
  expect not checks.note_check(began_at, not has_passed, Moment.epoch() + 1s)
  expect checks.has_failed == not has_passed

  // One that agrees needn't read the video again.
  expect checks.note_check(began_at, has_passed, Moment.epoch() + 1s)
}
