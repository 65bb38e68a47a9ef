# Where This Footage Was Used

An HTTP video archive that traces finished programs back to the recordings they were cut from.
Archivists upload videos, each with a fingerprint and a byte offset for every frame. Producers
download any passage of a program from its best source, and archivists see which footage survives
in only one file. The server never decodes a video.

## Running it

    stet build
    ADMIN_NAME=root ADMIN_PASSWORD='a long password' tmp/main

It listens on `HOST` and `PORT` (127.0.0.1:8080), and keeps its data in `DATA` (data/). The two
admin settings create the first account. Videos are plain files in `DATA/videos`, outside the
store, so **back up that folder as well as the store.**

This session uploads two toy files, whose frames are one letter each. The program has a black
frame, then frames 2 to 7 of the source with a caption over one, and then a frame of its own.

```sh
field() { python3 -c "import json, sys; print(json.load(sys.stdin)['$1'])"; }
TOKEN=$(curl -s 127.0.0.1:8080/login --json '{"name":"root","password":"a long password"}' | field token)
api() { url=127.0.0.1:8080$1; shift; curl -s -H "Authorization: Bearer $TOKEN" "$url" "$@"; echo; }
frames() { python3 -c 'import json, sys; print(json.dumps({"frames":
  [{"fingerprint": f.zfill(16), "offset": i} for i, f in enumerate(sys.argv[1:])]}))' "$@"; }

api /policy -X PUT --json '{"min_run":4,"max_mismatches":1,"common_in_files":10}'
TAPE=$(api '/files?kind=source&title=Harbor' --data-binary ABCDEFGHIJ | field id)
NEWS=$(api '/files?kind=program&title=News' --data-binary .cdxfghz | field id)
api /files/$TAPE/frames -X PUT --json "$(frames a1 a2 a3 a4 a5 a6 a7 a8 a9 aa)"
api /files/$NEWS/frames -X PUT --json "$(frames 0 a3 a4 cc a6 a7 a8 ff)"

api /files/$NEWS/trace                          # 6 frames traced, and 2 untraced
api "/files/$NEWS/passage/video?start=2&end=5"  # DEF
api /files/$TAPE/unique                         # frames 0 to 2, and 8 to 10
```

## How frames are matched

- Two frames agree if their fingerprints, which are 16 hex digits, are equal.
- **Filler** is the all-zero fingerprint (black), anything marked as filler, and anything that's in
  `common_in_files` or more files and isn't marked as footage.
- A **match** is a stretch of one file laid against as many frames of another. It has at least
  `min_run` frames that agree and aren't filler, begins and ends on one, and has at most
  `max_mismatches` that differ. Matches can overlap, so a long shot may have many brief overlays.
- A program's frame is **traced** if matches give it one place in one source, **ambiguous** if they
  give it several, and otherwise **untraced**. Within one source, only its longest matches count.
- A passage is **unique** if it isn't filler and no match with another file covers it.

## Routes

Frames and bytes count from 0, and a range runs from `start` up to but not including `end`. Lists
take `limit`, and `from` with the last page's `next`. An error is `{"error": code, "message": …}`.
An archivist may do all that a producer may, and an admin all that an archivist may.

| Route | Who | What it does |
|-|-|-|
| `POST /login` | anyone | Takes `name` and `password`, and returns a bearer `token` |
| `POST /logout`, `POST /password` | producer | The second takes `old_password` and `password` |
| `GET /files`, `GET /files/:id` | producer | Describes files |
| `GET /files/:id/video` | producer | Sends a video, or a `Range` of it |
| `GET /files/:id/trace` | producer | Splits a program into segments, each with its status and sources |
| `GET /files/:id/uses` | producer | Lists where programs use a file's footage |
| `GET /files/:id/passage?start=&end=` | producer | Lists the sources that hold all those frames, best first |
| `GET /files/:id/passage/video?start=&end=` | producer | Sends the best source's bytes, which the `x-source-file`, `-frames` and `-bytes` headers identify |
| `GET /policy`, `GET /marks` | producer | Shows what counts as a match and as filler |
| `POST /files?kind=&title=` | archivist | Uploads the body as a `source` or a `program`, of up to 1 TiB |
| `PUT /files/:id/frames` | archivist | Sets up to a million `frames`, and optionally the byte at which the last one `end`s |
| `DELETE /files/:id` | archivist | Removes a file and its video for good |
| `GET /files/:id/unique`, `GET /unique` | archivist | Lists the unique passages of one file, or of each |
| `PUT /policy` | archivist | Sets `min_run`, `max_mismatches` and `common_in_files`, which start at 25, 5 and 10 |
| `POST /marks`, `DELETE /marks/:id` | archivist | A mark has a `label`, `treat_as` (`filler` or `footage`), and the `file` and range of `frames` whose fingerprints it takes |
| `GET /members`, `POST /members`, `DELETE /members/:id` | admin | A member has a `name`, a `password` and a `role` |

Frame lists stay in memory, at about 20 bytes a frame, and each report reads them all. In an archive
of 15 million frames, a report on a file of a million takes 2 to 4 seconds.

## What's proved and what's tested

**Proved,** for every input on which the code returns:
- Each match that's found has the policy's run length, not counting filler, and no more than its
  allowed mismatches. A search of two files misses no match.
- A black frame is always filler. So is one that's known to be marked as filler, or to be common
  and not marked as footage. One that's known to be in just one or two files isn't, unless it's
  black or marked.
- A trace's segments cover every frame exactly once. A frame is untraced just when no source's match
  covers it, it isn't traced if two sources' do, and each place given for it comes from a match.
- A list of frames is accepted just when its offsets rise and stay inside the video. The byte range
  that's worked out for some frames is exactly their uploaded offsets.
- A source is offered for a passage only if its matches cover all of it. None of the others that are
  offered differs in fewer frames than the first, or in as few with more bytes.
- Given a file's matches, its unique passages are exactly the frames that are neither filler nor
  matched.

**Checked on every change:** only archivists change files, frames, marks and the policy. A file's
size and hash never change, its video is never listed for deletion, and its frames lie within it.

**Only tested:**
- Against a brute-force model: choosing which files to search, whether a frame that just one source
  has is traced or ambiguous, and to where, and offering every source that holds a passage.
- By examples: counting the files that have a fingerprint, finding its marks, the list of uses,
  putting results into replies, and sending a passage's bytes.
- On a simulated machine: that videos outlast crashes, power cuts and disk faults, that callers can
  act at the same time, and who may call each route. test/run.stet runs the built server on files
  of a million frames. The largest video that it tries is 200 MB.
