# Notes

## Open questions about the spec
None.

## Rules that must always hold
1. Two files are said to share footage only if a long enough run of frames agrees, with no more than
   the allowed mismatches. No such run is missed, and black frames and title sequences never make
   one.
2. Every frame of a program is reported once, as traced, ambiguous or untraced.
3. Footage that no other sound file matches is never left off the list of what survives in only one
   file.
4. A file's uses never leave out frames for being common without saying so.
5. A pull has every frame of my passage once and in order, and never takes one from the program
   while a sound source holds it.
6. The offsets that I'm given are exact. A passage that I download is exactly those bytes, and a
   pull that arrives whole has exactly the bytes that its own list names.
7. A download never begins from a damaged file. A passage or a pull never arrives whole if a file
   that it takes bytes from was damaged when it began, or failed a check while it was being sent.
8. While a sound source holds a passage, its download is never refused for damage or for having no
   source.
9. A video that the archive has accepted is kept, unchanged, until an archivist removes it.
10. A file is never called damaged because the server is out of open files.
11. A source's `is_dub` stays as an archivist last set it, through restarts, checks, new frames and
    repeat uploads.
12. Only archivists change the archive, and nobody sees it without signing in.

## Other rules

### Members and files
- There's one archive, which every member sees. Nobody signs up by themselves, and an admin can't
  remove another admin or themselves.
- Uploading bytes that the archive already has returns 200 and the existing file, with its own kind,
  title and `checked_at`. To correct the kind or the title, remove the file and upload it again.
- An empty video is refused. An upload that's refused saves nothing and mends nothing.
- Each line of an upload's repeated header counts, and so does each encoding in a list. An empty
  `Content-Encoding` names none, so it's accepted.
- A file takes no part in matching until it has its frames, and reports on it get 409 `no_frames`.
  Sending frames again replaces them. Without `end`, the last frame runs to the end of the video.
- A mark outlasts the file that it was taken from. A filler mark beats a footage mark.
- Removing a file isn't refused when it holds unique footage. If its video can't be deleted, as in a
  shortage of open files, that waits for the next start.
- Restoring an old store leaves the videos that were accepted since in `DATA/videos`, without files.

### Checks
- If an upload or another check comes while a check is reading, and their outcomes differ, the check
  reads the video again before it replies. So it never overturns what's newer.
- A check that's cut off by a shutdown saves no outcome. A check ignores an idempotency key.
- A check that passes breaks no download off.

### Reports
- No report is ever partial. `GET /unique` lists a file whose report gets 422, or that has no
  frames, with its `problem`.
- Only a program can be traced, and only to sources. Uses and unique passages work on any file, and
  a match with a sound file of either kind keeps a passage from being unique.
- Filler inside a match is traced along with it. Other filler is untraced, and has `is_filler`.
- If a source has a frame in equally good places, the trace gives the first, with `is_repeated`.
- A segment's `differing_frames` adds up all of its overlays, so it can exceed `max_mismatches`.
- A use runs for as long as the program follows the file. If the file has those frames in equally
  good places, only the first is listed.
- A cutaway that's taken for a caption is left out of its own tape's uses if the shot around it is
  from that tape too, even where it's long enough to match by itself. A download of just those
  frames does find it, and so does a pull. Any cutaway that's taken for a caption, and that no
  source matches, is downloaded as the pictures under it.

### Passages and pulls
- If a source holds a passage in several places, it's offered from the one that differs least, even
  if the trace gives another. A tie goes to the longest match, and then to the first place.
- A passage that spans a cut, or has an untraced frame, has no source. The message of its 409 points
  to the pull list.
- A pull cuts a passage wherever the set of sound originals' places that hold a frame changes. A
  stretch that has one comes from the best source and place that it would get as a passage by
  itself. But it stays at the place of the stretch just before, if that's in the same source, holds
  it and differs no more. Neighbors with the same status and place are one piece.
- Each run of frames that no sound original holds is then cut and chosen among the sound dubs, by
  the same rules.
- An `untraced` piece only has a clip underneath if the pieces on both sides of it are from the same
  place, which may be in a dub.
- A pull's download never changes its list once it has begun, even if another source could stand in.
- A passage's download or a clip is the video's bytes as they are, with no container around them.
- Both downloads ignore `Range`. A passage is named for its source's id and frames, as `ID-50-80`,
  and a pull for its program's, as `ID-30-60.tar`. The files in the tar are dated when the program
  was uploaded.
- A passage's download breaks off if the disk fails once its source is open, even at the start.
- The log names the damaged file whenever a download is refused for damage.
