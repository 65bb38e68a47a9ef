expect is_filler(0, Usage { files: 1, is_marked_footage: true }, first_policy)
expect not is_filler(7, Usage { files: 9 }, first_policy)
expect is_filler(7, Usage { files: 10 }, first_policy)
expect not is_filler(7, Usage { files: 10, is_marked_footage: true }, first_policy)

expect is_filler(
  7,
  Usage { files: 1, is_marked_filler: true, is_marked_footage: true },
  first_policy,
)
