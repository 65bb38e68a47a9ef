# Where This Footage Was Used

This is an HTTP video archive for a broadcaster that no longer knows which camera recordings its
programs were cut from. Archivists upload each video with a fingerprint and a byte offset for every
frame, and the server finds the runs of frames that videos share. It never decodes a video.
Producers can then get any passage of a program from its best recordings, and archivists can see
which footage survives in only one file.

These words are used throughout:
- A **file** is a video and what the archive knows of it. It's either a **source**, which is a
  recording, or a **program**, which is a finished edit. A **passage** is a range of its frames.
- A **dub** is a source that an archivist has flagged as a copy. Any other is an **original**.
- A file is **damaged** if its video is missing or is known to have changed, and otherwise it's
  **sound**.

## Running it

Build the server, and start it:

    stet build
    ADMIN_NAME=root ADMIN_PASSWORD='a long password' tmp/main

It listens on `HOST` and `PORT` (127.0.0.1:8080), and keeps its data in `DATA` (data/). The two
admin settings create the first account. Videos are plain files in `DATA/videos`, outside the store
that holds the rest, so back up that folder too. A video whose name ends in `.part` is still
arriving.

Then run this in another terminal, with curl and Python 3. It uploads two toy files whose frames are
one letter each, and gets the program's footage back from its source. The program has a black frame,
then six frames of the source with a caption over one, and then a frame of its own.

```sh
field() { python3 -c "import json, sys; print(json.load(sys.stdin)['$1'])"; }
TOKEN=$(curl -s 127.0.0.1:8080/login --json '{"name":"root","password":"a long password"}' | field token)
api() { url=127.0.0.1:8080$1; shift; curl -s -H "Authorization: Bearer $TOKEN" "$url" "$@"; echo; }
frames() { python3 -c 'import json, sys; print(json.dumps({"frames":
  [{"fingerprint": f.zfill(16), "offset": i} for i, f in enumerate(sys.argv[1:])]}))' "$@"; }

api /policy -X PUT --json '{"min_run":4,"max_mismatches":1,"common_in_files":10}'
TAPE=$(api '/files?kind=source&title=Harbor' --data-binary ABCDEFGHIJ | field id)
NEWS=$(api '/files?kind=program&title=News' --data-binary .cdxfghz | field id)
api /files/$TAPE/frames -X PUT --json "$(frames a1 a2 a3 a4 a5 a6 a7 a8 a9 aa)"
api /files/$NEWS/frames -X PUT --json "$(frames 0 a3 a4 cc a6 a7 a8 ff)"

api /files/$NEWS/trace                          # 6 frames traced, and 2 untraced
api "/files/$NEWS/passage/video?start=2&end=5"  # DEF
api "/files/$NEWS/pull?start=0&end=8"           # 3 pieces: filler, sourced and untraced
api "/files/$NEWS/pull/video?start=0&end=8&handles=1" -o pull.tar
tar -xOf pull.tar 0002; echo                    # BCDEFGHI
api /files/$TAPE/unique                         # frames 0 to 2, and 8 to 10
```

## Uploading

An upload's body is the whole video, by itself, as `curl --data-binary @video` or
`curl -X POST -T video` sends it. It gets 400 `not_plain_video` if its `Content-Type` is any
`multipart/` type, as with `curl -F`, if it has a `Content-Encoding` other than `identity`, or if it
has a `Content-Range`. The server goes by those headers alone, in any letter case. Any other body is
saved as it came, so compare the reply's `size` and `sha256` with your video's.

## Finding where footage came from

Two frames agree if their fingerprints, which are 16 hex digits, are equal. The **policy** has three
numbers, which archivists can change: `min_run` starts at 25, `max_mismatches` at 5 and
`common_in_files` at 10.

- A frame is **filler** if its fingerprint is all zeros (black), if an archivist has marked it as
  filler, or if it's **common**. That means it's in `common_in_files` or more files, and isn't
  marked as footage. Any other black, and titles that are in fewer files, need a filler mark.
- A **match** is a stretch of one file laid against as many frames of another. It has at least
  `min_run` frames that agree and aren't filler, begins and ends on one, and has at most
  `max_mismatches` that differ. Matches can overlap, so a long shot may have many brief overlays.
- A source **holds** each frame that its matches cover, even one that differs. A **place** is a
  source that's lined up one way against a program.
- A program's frame is **traced** if matches give it one place in one source, **ambiguous** if they
  give it several, and otherwise **untraced**. Within one source, only its longest matches count.
- A passage is **unique** if it isn't filler and no match with another sound file covers it. So a
  damaged file's own unique passages show what may be lost.

## Getting footage

A passage that lies within one shot can be downloaded from a single source. Its list has the sources
that hold all of it: the sound originals, then the sound dubs, and then the damaged ones. Within
each group, the **best** source differs in the fewest frames, then spends the most bytes on the
passage, and then was uploaded first. The download comes from the first in the list. It gets 500
`damaged_video` if all of them are damaged, and 409 `no_source` if there are none. A copy in a
bulkier format would beat its camera tape, and that's the reason to flag it as a dub.

A **pull** gets any passage of a program, across its cuts. Its list has the passage's `frames` and
`bytes`, and its `pieces` in order. Each piece has its `frames` and `bytes` in the program, a
`status`, a `clip` and `underneath`. NOTES.md says just where a passage is cut.

| Status | Its frames | Its clip is from |
|-|-|-|
| `sourced` | A sound source holds them | The best such source, which is only a dub if none is an original |
| `damaged` | Only damaged sources hold them | The program |
| `filler` | No source holds them, and they're filler | The program |
| `untraced` | No source holds them | The program |

A clip has the `file`, `title`, `frames`, `bytes` and `differing_frames`. Its `with_handles` has the
`frames` and `bytes` with `handles` more frames at each end (0 to 1,000, and 0 by default), as far
as the source goes. A clip from the program gains none, and is null if the program is damaged.

A long caption leaves an `untraced` hole in a shot. If the list has that shot directly on both
sides, `underneath` is a clip of the source's frames between them. Fingerprints can't tell a caption
from a cutaway, so look at both clips. The one underneath is either the clean pictures, or footage
that the program never showed.

A pull's download is an uncompressed tar file. It has the list as `pull.json`, and then each clip's
`with_handles` bytes, as `0001`, `0002`, `0002-underneath` and so on. Go by its own list, since the
archive may have changed since you asked for one. It gets 500 `damaged_video` if a piece's clip is
null. A clip of 8 GiB or more has its size in binary, as GNU tar writes it.

A passage or a pull breaks off short of its `Content-Length` if a file that it takes bytes from
fails a check before its last bytes are sent, even if that file is then mended or removed. It also
breaks off if a video is written to while it's being read. If a video fails or is removed partway,
either the right bytes still arrive or the download breaks off. Throw away what arrived, and ask
again, since neither can be resumed.

## Looking after the videos

A **check** reads a whole video, and compares its size and hash with those of the upload. A file is
damaged while its video is missing, has the wrong size or can't be looked up. It's also damaged from
a failed check until a later check passes or its bytes are uploaded again. So to **mend** a file,
upload its video again, or put the video back on the disk and check it.

A download from a damaged file gets 500 `damaged_video`. Each description of a file has `is_dub`,
`is_damaged` and `checked_at`, which is the time of its last check or null. A passage's sources have
the first two, and the entries of `GET /unique` have `is_damaged`. Traces and uses count damaged
files and dubs like any others, and a sound dub counts as a second copy.

## Routes

Frames and bytes count from 0, and a range runs from `start` up to but not including `end`. The
lists of files, marks and unique passages come in pages. They take `from`, which is the last page's
`next`, and a `limit` of 1 to 200, or 1 to 50 for `GET /unique`. An error is
`{"error": code, "message": …}`. An archivist may do all that a producer may, and an admin all that
an archivist may.

| Route | Who | What it does |
|-|-|-|
| `POST /login` | anyone | Takes `name` and `password`, and returns a bearer `token` |
| `POST /logout`, `POST /password` | producer | The second takes `old_password` and `password` |
| `GET /files`, `GET /files/:id` | producer | Describes files |
| `GET /files/:id/video` | producer | Sends a video, or a `Range` of it. Its `etag` is its `sha256` |
| `GET /files/:id/trace` | producer | Splits a program into segments, each with its status and sources |
| `GET /files/:id/uses` | producer | Lists where programs use a file's footage, and the `common` stretches that are taken for filler |
| `GET /files/:id/passage?start=&end=` | producer | Lists the sources that hold all those frames, best first, with dubs after the originals and damaged ones last |
| `GET /files/:id/passage/video?start=&end=` | producer | Sends the best sound original's bytes, or a dub's if no sound original holds them. The `x-source-file`, `-frames` and `-bytes` headers identify them |
| `GET /files/:id/pull?start=&end=&handles=` | producer | Cuts those frames into pieces, and says where to get each |
| `GET /files/:id/pull/video?start=&end=&handles=` | producer | Sends that list and its clips as a tar file |
| `GET /policy`, `GET /marks` | producer | Shows what counts as a match and as filler |
| `POST /files?kind=&title=` | archivist | Uploads the body as a `source` or a `program`, of up to 1 TiB |
| `PUT /files/:id/frames` | archivist | Sets up to a million `frames`, and optionally the byte at which the last one `end`s |
| `PUT /files/:id/dub` | archivist | Sets a source's `is_dub` to true or false, with or without its frames, and describes the file. A program gets 409 `not_a_source` |
| `POST /files/:id/check` | archivist | Checks the video, and then describes the file |
| `DELETE /files/:id` | archivist | Removes a file and its video for good |
| `GET /files/:id/unique`, `GET /unique` | archivist | Lists the unique passages of one file, or of each |
| `PUT /policy` | archivist | Sets `min_run`, `max_mismatches` and `common_in_files` |
| `POST /marks`, `DELETE /marks/:id` | archivist | A mark has a `label`, `treat_as` (`filler` or `footage`), and the `file` and range of `frames` whose fingerprints it takes |
| `GET /members`, `POST /members`, `DELETE /members/:id` | admin | A member has a `name`, a `password` and a `role` |

## Limits

Fingerprints can only tell so much:
- A famous shot looks like a title sequence. Once it's common it makes no uses, so an empty `uses`
  doesn't show that it was never used. The same reply's `common` has the `frames` and `bytes` of
  each such stretch, however short. Mark it as footage to get its uses back, or as filler. Either
  mark takes it off that list.
- Dubs and damaged files count toward `common_in_files`, so common footage is off the unique list
  even in its last sound copy. A footage mark brings it back.
- A cutaway of up to `max_mismatches` frames is taken for a caption, and traced to the footage under
  it. Neither is listed as unique, even if no other file has them. So keep that number as low as
  your captions allow. At 0, every frame that differs counts, captions too.
- A long caption has nothing `underneath` if it has a black frame, is fewer than `min_run` frames
  from a cut, or is held by a dub, such as an off-air copy.
- A long still that files share gets 422 `too_repetitive` from every report that meets it, even for
  a passage elsewhere in the file. A still in a dub even stops a pull that doesn't need that dub. It
  takes nine minutes of one fingerprint in two files, 90 seconds cut from an hour, or three or four
  minutes of bars in nine tapes. Mark the still as filler, at the frame that the message names. It's
  then neither traced nor listed as unique, so keep your own note of a locked-off shot. If there's
  no still there, the policy is too loose, so raise `min_run` or lower `max_mismatches`.

The server doesn't watch its disk:
- Damage that keeps a video's size is only found by a check, and nothing checks by itself. Until
  then the file counts as sound, and its wrong bytes are served. So check each file now and then,
  and before you give up another copy of its footage.
- A check doesn't break off `GET /files/:id/video`, so compare that download with the file's
  `sha256`. A mended video keeps its `etag`, so throw away any copy that was fetched before.
- A video that's there but can't be opened gets 503, and no other source is tried.
- While `DATA/videos` is missing, uploads fail, and a file that's removed leaves its video behind.
- While the server is out of open files, a request either gets its usual answer, or gets 503 and
  changes nothing. A download that has begun may break off.

Memory and time grow with the archive:
- Frame lists stay in memory, at about 20 bytes a frame. Frames are accepted until reports get 503,
  and after a restart logins get 503 too. With `STET_MEMORY=512M`, that came at 21 million frames. A
  restart with more memory cures it.
- Each report reads all the frames. In an archive of 15 million, a report on a file of a million
  takes 2 to 4 seconds. A passage's download takes twice as long to begin if a dub has to stand in.
- All the pages of `GET /unique` took 9 seconds for 125 tapes of an hour, and 23 for 250. A list of
  unique passages also looks up every video, which adds about 30 ms for 10,000 on a local disk.
- A pull of a million frames in 40,000 pieces is listed in about a second, or two if one of its
  files is damaged. One of a million pieces, which takes a `min_run` of 1, needs 1 to 3 GB.

## What's proved and what's tested

`stet prove` checks the proofs, and `stet test --scripts` runs the tests. The proofs cover every
archive, and assume that Stet's store and server libraries work as they say. They share two gaps:
- That a valid request succeeds is only tested. The proofs say what's true of one that does.
- Telling which videos are damaged is only tested, but for the line on open files. Below, "sound"
  and "damaged" mean what the server took a file to be.

### Proved of matching

- A frame is filler just when it's black, a stored mark says so, or it's in at least
  `common_in_files` files and no mark calls it footage. Files that share only filler never match.
- Each match that's found has the policy's run length, not counting filler, and no more than its
  allowed mismatches. No match is missed, in any file of the kinds that a report is about.
- A list of frames is taken just when its offsets rise and stay inside the video's size.

### Proved of each report

These proofs reach as far as the record that's then written as JSON.

- Every byte range is exactly the stored offsets of its frames, in the file that it's for, and every
  `differing_frames` is the true count.
- A trace has every frame once, and its totals add up. A frame has each source whose matches cover
  it, at the place that the longest one gives. It's traced, ambiguous or untraced as defined above.
- A file's uses have each frame of a program that a match covers, once, at the place that the
  longest match gives. They have no other frames, and a use is only split at a cut or a gap.
- `common` has exactly the frames that are in at least `common_in_files` files, aren't black and
  have no mark. Its stretches are in order, and no two touch.
- A passage is offered from each source whose matches cover all of it at one place, and from no
  other. Of several such places, it's one with the fewest differing frames. The sources are ranked
  by fewest differing frames, then most bytes, and then lowest id. Turning that ranking into the
  final list, with dubs and damaged sources labeled and moved toward the end, is only tested.
- A file's unique passages are exactly the frames that aren't filler, and that no match with another
  sound file covers.
- A pull has every frame of the passage once and in order, each with the status that's defined
  above. A `sourced` piece is from a place that holds all of it, so no frame comes from the program
  while a sound source holds it. None comes from a dub while a sound original holds it. Handles are
  as long as was asked, or as the source allows. No clip is from a damaged file, and one is null
  just when it would be from a damaged program. That a clip underneath shows the right footage is
  only tested.

### Proved of the routes

- All of them need a sign-in, except `POST /login` and `GET /healthz`.
- Only archivists and admins change files, their checks, flags, frames, marks and the policy. A
  file's recorded size and hash never change, and its frames lie within its video.
- An upload is only acknowledged once its own bytes have been put in place, even if the archive
  already had them. That they go to the right file is only tested, and so is its 503 in a shortage
  of open files. That a new file's id is unused is checked at each upload.
- A video is only deleted once an archivist has removed its file, or while it's still a `.part`.
  That the right `.part` files are kept after a crash is only tested. The compiler checks that an
  upload's bytes go to a new file, and that only parts.stet, videos.stet and main.stet write to the
  disk.
- A video is only opened for a download if it has its recorded size, and no failed check is
  outstanding. No proof says that its bytes are still the ones that were uploaded.
- A passage's download asks the disk for just the chosen source's range of bytes. It only tries a
  dub after each original that holds the passage, and never gets `no_source` while any source does.
  That the best source is tried first is only tested.
- A passage's download only gets `damaged_video` after it has tried each of its sources. But if a
  video is there and can't be opened, it gets 503, and the next source isn't tried.
- A pull's download picks its list, and then just the ranges that the list names, in order. It asks
  the disk for just those bytes. That all of them go into the tar, under their names, is only
  tested.
- Each failed check that's saved raises its file's count of them, which no mend or removal lowers. A
  pull only ends after it has found the count of each clip's file to be as it was. That the counts
  are taken as a download begins and compared at its very end, and that a passage ends in the same
  way, are only tested.
- No video is judged, as sound or as damaged, by a lookup or an open that found the server out of
  open files. That the request then gets 503, and changes nothing, is only tested.
- An upload only clears a failed check once its own bytes are in place. That it does clear it is
  only tested.
- A check can't overturn an upload or another check that was recorded after it began. That it notes
  when it began, and that it judges the bytes rightly, are only tested.

### Only tested

- A brute-force model checks traces, uses, passages, pulls and unique lists on drawn archives, which
  have marks, common filler and dubs. It shows which of a source's equally close places is
  offered, which of a trace's totals is which, and that `unique_frames` is the right count. It also
  shows where a pull is cut, that each piece is from the best place, and which clip is underneath.
- The same model runs beside a simulated server, as videos are damaged, put back, checked and
  uploaded again, and as sources are flagged and cleared. The two have to agree on which files are
  damaged, what's unique and what each download sends.
- Examples test reading requests and writing replies, and saving the frames, marks, flags and policy
  that were sent. They cover the pages of lists, the names and dates of downloads, `etag`s, and that
  lower ids are earlier uploads. They show that only a source can be flagged, and that the flag
  outlasts restarts, checks, new frames and repeat uploads. Drawn headers test which uploads are
  plain videos.
- A simulated machine tests that videos outlast crashes, power cuts, disk faults and a restore of
  the store, that callers can act at the same time, and which roles may call each route. It also
  tests just when a paused download breaks off, as its videos are damaged, checked, mended and
  removed.
- Scripts run the built server. test/run.stet has files of a million frames and 200 MB, and pulls of
  40,000 pieces. test/open_files.py makes requests with few or no open files to spare.
- Three scripts are only run by hand. slow/check.sh checks a video of 40 GiB, slow/mend.sh mends one
  of 12 GiB, and slow/pull.sh pulls a clip of over 8 GiB.
