# Notes

## Open questions about the spec
None.

## Rules that must always hold
1. Two files are said to share footage only if a long enough run of frames agrees, with no more than
   the allowed mismatches. No such run is missed.
2. Black frames and title sequences never make a match.
3. Every frame of a program is reported once, as traced, ambiguous or untraced.
4. The offsets that I'm given are exact, and a passage that I download is exactly those bytes.
5. Footage that no other sound file matches is never left off the list of what survives in only one
   file.
6. A video that the archive has accepted is kept, unchanged, until an archivist removes it.
7. Only archivists change the archive, and nobody sees it without signing in.
8. A download never begins from a damaged file, and is never refused for damage while a sound source
   holds the passage.
9. A file's uses never leave out frames for being common without saying so.
10. A pull has every frame of my passage once and in order, and never takes one from the program
    while a sound source holds it.
11. A pull that arrives whole has exactly the bytes that its own list names, and none from a file
    that was damaged when it began.
12. A source's `is_dub` stays as an archivist last set it, through restarts, checks, new frames and
    repeat uploads.
13. A passage or a pull never arrives whole if a file that it takes bytes from failed a check while
    it was being sent.
14. A file is never called damaged because the server is out of open files.
15. If a passage's list has a sound source, its download is never refused for damage or for having
    no source.

## Rules that the owner has settled
- **Black** is the all-zero fingerprint. Archivists mark any other black as filler.
- **Common** means being in 10 or more files, a number that archivists can change. Titles that are
  in fewer files match like footage, until they're marked as filler. A file's uses list, as
  `common`, each stretch that's filler for that reason alone, however short it is.
- **A match** needs 25 frames and allows 5 mismatches, until archivists change those numbers. Only
  frames that agree and aren't filler count toward its length.
- **A frame under an overlay** is traced, and survives elsewhere. A cutaway that's no longer than
  the allowed mismatches is taken for an overlay. Neither it nor the footage under it is listed as
  unique, and a download of it has the pictures under it unless some source matches it.
- **A cutaway from the same tape** as the shot around it isn't shown if it's within the allowed
  mismatches, even where it's long enough to match by itself. Its frames are traced to the footage
  under them, with `differing_frames`, and the tape's uses leave it out. A download of just those
  frames does find it, and so does a pull.
- **Ambiguous** means that two sources have the frame, or that one has it in two places whose
  matches are equally long.
- **A dub** is a source that an archivist has flagged as a copy, with or without its frames. Any
  other source is an **original**. A program can't be flagged. The flag only affects a passage's
  list, its download and pulls.
- **The best source,** of the sound originals that hold the whole passage, differs from it in the
  fewest frames. Next it's the one that spends the most bytes on it, and then the first uploaded.
  The list goes on with the sound dubs, and then all the damaged sources, each in that same order.
- **A dub stands in** when no sound original has the footage. A passage is then sent from the first
  sound dub in its list, and a pull takes from one the frames that no sound original holds. A
  passage gets 500 `damaged_video` if all of its list is damaged, and 409 `no_source` only if that's
  empty.
- **A file is damaged** while its video is missing, has the wrong size, or can't be looked up by the
  disk. It's also damaged from a failed check until a later check passes, or its bytes are uploaded
  again. Otherwise it's **sound**. Nothing checks by itself.
- **A shortage of open files** says nothing about any video. While it lasts, a request either gets
  its usual answer, or gets 503 and changes nothing. A download that has begun may break off.
- **A long still** that files share, or a very loose policy, makes a report that meets it get 422
  `too_repetitive`, even for a passage elsewhere in the file. No report is ever partial.
- **A place** is a source, lined up one way against a program. It holds each frame that its matches
  cover.
- **A pull** cuts a passage wherever the set of sound originals' places that hold a frame changes. A
  stretch that has one is `sourced`, from the best source and place that it would get as a passage
  by itself. But it stays at the place of the stretch just before, if that's in the same source,
  holds it and differs no more. A frame that no sound source holds comes from the program, and is
  `damaged` if a damaged source holds it, or else `filler` or `untraced`. Neighbors with the same
  status and place are one **piece**.
- **Handles** are 0 to 1,000 spare frames at each end of a source's clip, as far as the source goes.
  A clip from the program gains none.
- **Underneath** an `untraced` piece that's directly between two `sourced` pieces of the same list
  and the same place is a clip of that source's frames between them. The piece keeps its own clip.
- **A pull's download** is one tar file, of its list and then its clips. It gets 500 `damaged_video`
  if a piece would come from a damaged program, whose `clip` is null in the list. If a video fails
  or is removed partway, either the right bytes still arrive or it breaks off short of its length.
- **A passage or a pull breaks off** short of its length if a file that it takes bytes from fails a
  check after it began and before its last bytes are sent, whatever then happens to that file. So
  it does if a video is written to while it's being read. A check that passes breaks nothing off,
  and no check breaks off a file's own video.
- **An upload has to be a plain video.** It gets 400 `not_plain_video`, and saves and mends nothing,
  if its `Content-Type` is any `multipart/` type, if it has a `Content-Encoding` other than
  `identity`, or if it has a `Content-Range`. Letter case doesn't matter, and nor does the body.

## Other rules
- There's one archive, which every member sees. Nobody signs up by themselves, and an admin can't
  remove another admin or themselves.
- Uploading bytes that the archive already has returns 200 and the existing file, with its own kind
  and title. To correct either, remove the file and upload it again. An empty video is refused.
- Each line of an upload's repeated header counts, and so does each encoding in a list. An empty
  `Content-Encoding` names none, so it's accepted.
- Any download from a damaged file gets 500 `damaged_video`, and the log names it. Uploading its
  bytes again mends it at any size, since they replace the archive's copy, and leaves `checked_at`
  as it was.
- Damage changes nothing in traces, in uses or in what counts as filler.
- If an upload or another check comes while a check is reading, and their outcomes differ, the check
  reads the video again before it replies. So it never overturns what's newer.
- A check that's cut off by a shutdown saves no outcome. A check ignores an idempotency key.
- A file takes no part in matching until it has its frames, and reports on it get 409 `no_frames`.
  Sending frames again replaces them. Without `end`, the last frame runs to the end of the video.
- Only a program can be traced, and only to sources. Uses and unique passages work on any file, and
  a match with a sound file of either kind keeps a passage from being unique. A damaged file's own
  list follows the same rule, and so shows what may be lost.
- Filler inside a match is traced along with it. Other filler is untraced, and has `is_filler`.
- If a source has a frame in equally good places, the trace gives the first, with `is_repeated`.
- A use runs for as long as the program follows the file. If the file has those frames in equally
  good places, only the first is listed.
- If a source holds a passage in several places, it's offered from the one that differs least, even
  if the trace gives another. A tie goes to the longest match, and then to the first place.
- A segment's `differing_frames` adds up all of its overlays, so it can exceed `max_mismatches`.
- A passage that spans a cut, or has an untraced frame, has no source, and its download gets 409
  `no_source`, whose message points to the pull list. A download or a clip is the video's bytes as
  they are, with no container around them.
- In a pull, each run of frames that no sound original holds is cut and chosen among the sound dubs,
  by the same rules. Such a piece is `sourced` like any other. So it has nothing underneath, even if
  it's a long caption in an original's shot, and a hole between two of them has the dub underneath.
  A frame that only a damaged dub holds is `damaged`.
- A pull's download never changes its list once it has begun, even if another source could stand in.
  It can't be resumed.
- A passage's download breaks off if the disk fails once its source is open, even at the start.
- The files in a pull's tar are dated when the program was uploaded.
- A mark outlasts the file that it was taken from. A filler mark beats a footage mark.
- Removing a file isn't refused when it holds unique footage. If its video can't be deleted, as in a
  shortage of open files, that waits for the next start.
- `GET /unique` lists a file whose report gets 422, or that has no frames, with its `problem`.
- Restoring an old store leaves the videos that were accepted since in `DATA/videos`, without files.
