# Where This Footage Was Used

An HTTP video archive that traces finished programs back to the recordings they were cut from.
Archivists upload videos, each with a fingerprint and a byte offset for every frame. Producers
pull any passage of a program from its best sources, and archivists see which footage survives in
only one file. The server never decodes a video.

## Running it

    stet build
    ADMIN_NAME=root ADMIN_PASSWORD='a long password' tmp/main

It listens on `HOST` and `PORT` (127.0.0.1:8080), and keeps its data in `DATA` (data/). The two
admin settings create the first account. Videos are plain files in `DATA/videos`, outside the
store, so **back up that folder as well as the store.** A video whose name ends in `.part` is
still arriving.

This session uploads two toy files, whose frames are one letter each. The program has a black
frame, then frames 2 to 7 of the source with a caption over one, and then a frame of its own.

```sh
field() { python3 -c "import json, sys; print(json.load(sys.stdin)['$1'])"; }
TOKEN=$(curl -s 127.0.0.1:8080/login --json '{"name":"root","password":"a long password"}' | field token)
api() { url=127.0.0.1:8080$1; shift; curl -s -H "Authorization: Bearer $TOKEN" "$url" "$@"; echo; }
frames() { python3 -c 'import json, sys; print(json.dumps({"frames":
  [{"fingerprint": f.zfill(16), "offset": i} for i, f in enumerate(sys.argv[1:])]}))' "$@"; }

api /policy -X PUT --json '{"min_run":4,"max_mismatches":1,"common_in_files":10}'
TAPE=$(api '/files?kind=source&title=Harbor' --data-binary ABCDEFGHIJ | field id)
NEWS=$(api '/files?kind=program&title=News' --data-binary .cdxfghz | field id)
api /files/$TAPE/frames -X PUT --json "$(frames a1 a2 a3 a4 a5 a6 a7 a8 a9 aa)"
api /files/$NEWS/frames -X PUT --json "$(frames 0 a3 a4 cc a6 a7 a8 ff)"

api /files/$NEWS/trace                          # 6 frames traced, and 2 untraced
api "/files/$NEWS/passage/video?start=2&end=5"  # DEF
api "/files/$NEWS/pull?start=0&end=8"           # 3 pieces: filler, sourced and untraced
api "/files/$NEWS/pull/video?start=0&end=8&handles=1" -o pull.tar
tar -xOf pull.tar 0002; echo                    # BCDEFGHI
api /files/$TAPE/unique                         # frames 0 to 2, and 8 to 10
```

**Upload the whole video, by itself, as the body,** as `curl --data-binary @video` or
`curl -X POST -T video` does. An upload gets 400 `not_plain_video` if its `Content-Type` is any
`multipart/` type, as with `curl -F`, if it has a `Content-Encoding` other than `identity`, or if it
has a `Content-Range`. The server goes by those headers alone, in any letter case. Any other body is
saved as it came, so compare the reply's `size` and `sha256` with your video's.

## How frames are matched

- Two frames agree if their fingerprints, which are 16 hex digits, are equal.
- **Filler** is the all-zero fingerprint (black), anything marked as filler, and anything that's in
  `common_in_files` or more files and isn't marked as footage.
- A **match** is a stretch of one file laid against as many frames of another. It has at least
  `min_run` frames that agree and aren't filler, begins and ends on one, and has at most
  `max_mismatches` that differ. Matches can overlap, so a long shot may have many brief overlays.
- A program's frame is **traced** if matches give it one place in one source, **ambiguous** if they
  give it several, and otherwise **untraced**. Within one source, only its longest matches count.
- A passage is **unique** if it isn't filler and no match with another sound file covers it. A match
  covers its mismatches too.

## Pulling a passage

A pull gets any passage of a program, across its cuts. Its list has the passage's `frames` and
`bytes`, and its `pieces` in order. Each piece has its `frames` and `bytes` in the program, a
`status`, a `clip` and `underneath`.

| Status | Its frames | Its clip is from |
|-|-|-|
| `sourced` | A sound source holds them | The best such source, which is only a dub if none is an original |
| `damaged` | Only damaged sources hold them | The program |
| `filler` | No source holds them, and they're filler | The program |
| `untraced` | No source holds them | The program |

A clip has the `file`, `title`, `frames`, `bytes` and `differing_frames`. Its `with_handles` has the
`frames` and `bytes` with `handles` more frames at each end (0 to 1,000, and 0 by default), as far
as the source goes. A clip from the program gains none, and is null if the program is damaged.
NOTES.md says just where a passage is cut, and which source is best.

A long caption leaves an `untraced` hole in a shot. If the list has that shot directly on both
sides, `underneath` is a clip of the source's frames between them. Fingerprints can't tell a caption
from a cutaway, so **look at both clips:** the one underneath is either the clean pictures, or
footage that the program never showed.

The download is an uncompressed tar file. It has the list as `pull.json`, and then each clip's
`with_handles` bytes, as `0001`, `0002`, `0002-underneath` and so on. Go by its own list, since the
archive may have changed since you asked for one. It gets 500 `damaged_video` if a piece's clip is
null. If a video fails or is removed partway, either the right bytes still arrive or **the download
breaks off short of its `Content-Length`.** It can't be resumed, so ask again. A clip of 8 GiB or
more has its size in binary, as GNU tar writes it.

## Dubs

A **dub** is a copy of a camera tape. One in a bulkier format would beat its tape, so an archivist
can flag it, with `PUT /files/:id/dub` and `{"is_dub": true}`. Any other source is an **original**.
Each description of a file has `is_dub`, and so do a passage's sources. It's false until it's set,
and then stays until an archivist sets it again.

A passage's download and a pull pass over dubs, even one that differs in fewer frames, and a shot
isn't cut where a dub begins or ends. A passage's list has the sound originals, then the sound dubs,
and then the damaged sources. Traces, uses, unique passages, filler and a dub's own video aren't
affected.

**A dub is still the last resort.** A pull takes from one the frames that no sound original holds,
and a passage that no sound original holds is sent from the first sound dub in its list. Only a
passage whose list is empty gets 409 `no_source`.

## Damaged videos

A file is **damaged** while its video is missing, has the wrong size or can't be looked up, and from
a failed check until a later check passes or its bytes are uploaded again. Otherwise it's **sound**.
Each description of a file has `is_damaged`, and `checked_at`, which is the time of its last check
or null. A passage's sources and the entries of `GET /unique` have `is_damaged` too.

A damaged file doesn't count as a second copy, and its own unique passages show what may be lost.
A download from it gets 500 `damaged_video`, so a passage comes from its best sound source, and is
only refused for damage if it has none. Traces, uses and filler aren't affected. To mend a file,
upload its video again. If you put it back on the disk after a failed check, check it again.

**A passage or a pull breaks off short of its `Content-Length`** if a file that it takes bytes from
fails a check before its last bytes are sent, even if that file is then mended or removed. So it
does if a video is written to while it's being read. Throw away what arrived, and ask again. A check
doesn't break off `GET /files/:id/video`, so **compare that download with the file's `sha256`.**

A server that's out of open files calls no video damaged for that. Until it has some again, a
request either gets its usual answer, or gets 503 and changes nothing, and a download that has begun
may break off.

## Limits

- **Damage that keeps a video's size is only found by a check,** and nothing checks by itself. Until
  then the file counts as sound, and its wrong bytes are served. So check each file now and then,
  and before you give up another copy of its footage. A check replies once it has read the whole
  video.
- **A famous shot looks like a title sequence.** Once it's in `common_in_files` files it's filler,
  so it makes no uses, and an empty `uses` doesn't show that it was never used. The same reply's
  `common` lists the `frames` and `bytes` of each such stretch. An archivist should look at it, and
  **mark it as footage or as filler.** Footage gets its uses back, and either mark takes it off the
  list.
- **A high `max_mismatches` hides cutaways.** A fingerprint can't tell a caption from a cutaway, so
  one of up to that many frames is traced to the footage under it. Neither is listed as unique, even
  if no other file has them, and a cutaway from the same tape is missing from that tape's uses. Keep
  the number as low as your captions allow. At 0, every frame that differs counts, captions too.
- **A long still gets 422 `too_repetitive`,** from every report that meets it. It takes nine minutes
  of one fingerprint in two files, 90 seconds cut from an hour, or three or four minutes of bars in
  nine tapes. Mark the still as filler, at the frame that the message names. It's then neither
  traced nor listed as unique, so keep your own note of a locked-off shot. If there's no still
  there, the policy is too loose, so raise `min_run` or lower `max_mismatches`.

## Routes

Frames and bytes count from 0, and a range runs from `start` up to but not including `end`. Lists
take `limit`, and `from` with the last page's `next`, except for `GET /members`. An error is
`{"error": code, "message": …}`. An archivist may do all that a producer may, and an admin
all that an archivist may.

| Route | Who | What it does |
|-|-|-|
| `POST /login` | anyone | Takes `name` and `password`, and returns a bearer `token` |
| `POST /logout`, `POST /password` | producer | The second takes `old_password` and `password` |
| `GET /files`, `GET /files/:id` | producer | Describes files |
| `GET /files/:id/video` | producer | Sends a video, or a `Range` of it |
| `GET /files/:id/trace` | producer | Splits a program into segments, each with its status and sources |
| `GET /files/:id/uses` | producer | Lists where programs use a file's footage, and the `common` stretches that are taken for filler |
| `GET /files/:id/passage?start=&end=` | producer | Lists the sources that hold all those frames, best first, with dubs after the originals and damaged ones last |
| `GET /files/:id/passage/video?start=&end=` | producer | Sends the best sound original's bytes, or a dub's if no sound original holds them. The `x-source-file`, `-frames` and `-bytes` headers identify them |
| `GET /files/:id/pull?start=&end=&handles=` | producer | Cuts those frames into pieces, and says where to get each |
| `GET /files/:id/pull/video?start=&end=&handles=` | producer | Sends that list and its clips as a tar file |
| `GET /policy`, `GET /marks` | producer | Shows what counts as a match and as filler |
| `POST /files?kind=&title=` | archivist | Uploads the body as a `source` or a `program`, of up to 1 TiB |
| `PUT /files/:id/frames` | archivist | Sets up to a million `frames`, and optionally the byte at which the last one `end`s |
| `PUT /files/:id/dub` | archivist | Sets a source's `is_dub` to true or false, and describes the file. A program gets 409 `not_a_source` |
| `POST /files/:id/check` | archivist | Reads the whole video, compares its size and hash with the recorded ones, and describes the file |
| `DELETE /files/:id` | archivist | Removes a file and its video for good |
| `GET /files/:id/unique`, `GET /unique` | archivist | Lists the unique passages of one file, or of each |
| `PUT /policy` | archivist | Sets `min_run`, `max_mismatches` and `common_in_files`, which start at 25, 5 and 10 |
| `POST /marks`, `DELETE /marks/:id` | archivist | A mark has a `label`, `treat_as` (`filler` or `footage`), and the `file` and range of `frames` whose fingerprints it takes |
| `GET /members`, `POST /members`, `DELETE /members/:id` | admin | A member has a `name`, a `password` and a `role` |

Frame lists stay in memory, at about 20 bytes a frame, and each report reads them all. In an archive
of 15 million frames, a report on a file of a million takes 2 to 4 seconds. A list of unique
passages also looks up every video on the disk, which adds about 30 ms for 10,000 files on a local
one. A pull of a million frames in 40,000 pieces is listed in about a second, or two if one of its
files is damaged. One of a million pieces, which takes a `min_run` of 1, needs 1 to 3 GB of memory.
A passage's download also takes twice as long to begin if a dub has to stand in.

## What's proved and what's tested

The proofs cover every archive, and assume that Stet's store and server libraries work as they say.
They share two gaps:
- **That a valid request succeeds is only tested.** The proofs say what's true of one that does.
- **Telling which videos are damaged is only tested,** but for the line on open files. Below,
  "sound" and "damaged" mean what the server took a file to be.

**Proved of matching:**
- A frame is filler just when it's black, a stored mark says so, or it's in at least
  `common_in_files` files and no mark calls it footage. Files that share only filler never match.
- Each match that's found has the policy's run length, not counting filler, and no more than its
  allowed mismatches. No match is missed, in any file of the kinds that a report is about.
- A list of frames is taken just when its offsets rise and stay inside the video's size.

**Proved of each report,** up to the record that's then written as JSON:
- Every byte range is exactly the stored offsets of its frames, in the file that it's for, and every
  `differing_frames` is the true count.
- A trace has every frame once, and its totals add up. A frame has each source whose matches cover
  it, at the place that the longest one gives. It's traced, ambiguous or untraced as defined above.
- A file's uses have each frame of a program that a match covers, once, at the place that the
  longest match gives. They have no other frames, and a use is only split at a cut or a gap.
- `common` has exactly the frames that are in at least `common_in_files` files, aren't black and
  have no mark. Its stretches are in order, and no two touch.
- A passage is offered from each source whose matches cover all of it at one place, and from no
  other. Of several such places, it's one with the fewest differing frames. The sources are ranked
  by fewest differing frames, then most bytes, and then lowest id. Turning that ranking into the
  final list, with dubs and damaged sources labeled and moved toward the end, is only tested.
- A file's unique passages are exactly the frames that aren't filler, and that no match with another
  sound file covers. Common footage is filler, so it isn't listed even in its last sound copy.
- A pull has every frame of the passage once and in order, each with the status that's defined
  above. A `sourced` piece is from a place that holds all of it, so no frame comes from the program
  while a sound source holds it. None comes from a dub while a sound original holds it. Handles are
  as long as was asked, or as the source allows. No clip is from a damaged file, and one is null
  just when it would be from a damaged program. That a clip underneath shows the right footage is
  only tested.

**Proved of the routes:**
- All of them need a sign-in, except `POST /login` and `GET /healthz`.
- Only archivists and admins change files, their checks, flags, frames, marks and the policy. A
  file's recorded size and hash never change, and its frames lie within its video.
- An upload is only acknowledged once its own bytes have been put in place, even if the archive
  already had them. That they go to the right file is only tested, and so is its 503 in a shortage
  of open files. That a new file's id is unused is checked at each upload.
- A video is only deleted once an archivist has removed its file, or while it's still a `.part`.
  That the right `.part` files are kept after a crash is only tested. The compiler checks that an
  upload's bytes go to a new file, and that only videos.stet and main.stet write to the disk.
- A video is only opened for a download if it has its recorded size, and no failed check is
  outstanding. No proof says that its bytes are still the ones that were uploaded.
- A passage's download asks the disk for just the chosen source's range of bytes. It only tries a
  dub after each original that holds the passage, and never gets `no_source` while any source does.
  That the best source is tried first is only tested.
- A passage's download only gets `damaged_video` after it has tried each of its sources. But if a
  video is there and can't be opened, it gets 503, and the next source isn't tried.
- A pull's download picks its list, and then just the ranges that the list names, in order. It asks
  the disk for just those bytes. That all of them go into the tar, under their names, is only
  tested.
- Each failed check that's saved raises its file's count of them, which no mend or removal lowers. A
  pull only ends after it has found the count of each clip's file to be as it was. That the counts
  are taken as a download begins and compared at its very end, and that a passage ends in the same
  way, are only tested.
- No video is judged, as sound or as damaged, by a lookup or an open that found the server out of
  open files. That the request then gets 503, and changes nothing, is only tested.
- An upload only clears a failed check once its own bytes are in place. That it does clear it is
  only tested.
- A check can't overturn an upload or another check that was recorded after it began. That it notes
  when it began, and that it judges the bytes rightly, are only tested.

**Only tested:**
- Against a brute-force model: which of a source's equally close places is offered, which of a
  trace's totals is which, and the count of `unique_frames`. The model also checks all four reports,
  on drawn archives that have marks and common filler. On the simulated server, it says which files
  are damaged, what's unique and what each download sends, as videos are damaged, put back, checked
  and uploaded again, and as sources are flagged as dubs and cleared.
- Against the same model, with and without dubs: where a pull is cut and joined, that each piece is
  from the best place, and which clip is underneath, if any.
- By examples: reading requests and writing replies, saving the frames, marks and policy that were
  sent, that lower ids are earlier uploads, that a download sends its source's bytes, and the pages
  of `GET /unique`. Also that only a source can be flagged as a dub, and that the flag outlasts
  restarts, checks, new frames and repeat uploads. Drawn headers test which uploads are plain
  videos.
- On a simulated machine: that videos outlast crashes, power cuts, disk faults and a restore of the
  store, that callers can act at the same time, even during a check, and which roles may call each
  route. A pull arrives right or breaks off there, as its videos are damaged or removed partway.
  Drawn runs of writes, checks, mends and removals test just when a paused download breaks off.
- On the built server: test/run.stet has files of a million frames and 200 MB, and unpacks a pull of
  40,000 pieces with tar. It lists another whose pieces come from an original and a dub in turn.
  test/open_files.py makes requests with few or no open files to spare. The gate doesn't run
  slow/check.sh, which checks a video of 40 GiB, slow/mend.sh, which mends one of 12 GiB, or
  slow/pull.sh, which pulls a clip of over 8 GiB.
