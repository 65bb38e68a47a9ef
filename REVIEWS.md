# Reviews

## 2027-01-09, at 2ab866f

All of this was tried on the built server. It found two bugs, both in the handling of videos on the
disk, and none in matching, pulls or dubs.

### Bugs, worst first

**1. Uploading a large video again gets 500, and leaves its file damaged.**
- **Input:** upload a video of 12 GiB. Overwrite its first byte on the disk, and check it, which
  fails. Then upload the same 12 GiB again.
- **Right answer:** 200 with the file, which is then sound. README.md says "To mend a file, upload
  its video again", and allows videos of 1 TiB. NOTES.md says that a repeat upload returns 200.
- **What it did:** after taking the whole body, it gave 500 `unsure`, "this needs more CPU time than
  a request's limit of 250 ms". The right bytes were on the disk, but `is_damaged` stayed true, and
  the video's download got 500 `damaged_video`, which says to upload it again. A second try ended
  the same way. Another check did clear it.
- **When:** on ext4, with the old copy lately read or written, as it is after a check. It needs no
  damage, since a plain repeat also got 500. It happened in three of three repeats at 12 GiB, one of
  two at 4 GiB, and none of four at 1 or 2 GiB. One at 12 GiB got 200 after the old copy had been
  dropped from the page cache.

**2. A server that's out of open files takes sound videos for damaged, and a check saves that.**
- **Input:** start it under `ulimit -n 1024`, with the source Harbor, the program News that's cut
  from it, and a video of 20 MB. Hold 270 downloads of that video open. Add idle connections that
  have each asked for `/healthz`, until the server has 1,024 files open, which took 454. On a
  connection that was already open, ask about Harbor and News, and check Harbor. Then close all the
  others. Lowering the running server's limit with `prlimit` shows the same, without the crowd.
- **Right answer:** the check gets 503 and changes nothing. NOTES.md says that a check that "finds
  the server out of open files saves no outcome". Nor should a download be refused for damage, since
  Harbor is whole (rule 8).
- **What it did:** the check gave 200, with `is_damaged` true and a new `checked_at`. **Harbor
  stayed damaged once the server was idle again,** and its video got 500 `damaged_video`. During the
  shortage, even before the check, Harbor was described as damaged, and the log called it missing. A
  passage of News got 500 `damaged_video`, and its pull list gave 200 with one `damaged` piece and a
  null clip.

### For the owner to decide
The notes allow each of these, or don't rule it out, but each could hurt a user. All were seen.
1. **Should a passage's download break off if its source goes bad partway?** Overwrite bytes near
   the end of a source of 40 MB while it's being sent, and check it, which fails. The passage still
   arrives whole, with the wrong bytes and no warning. A pull and the source's own video break off.
2. **Should a video that can't be opened count as damaged?** One that the server has no permission
   to read, as after a careless restore, counts as sound until it's checked. If it's the best
   source, the passage gets 503 and the pull breaks off each time, though another source is whole. A
   named pipe in a video's place is listed as damaged, and yet the passage gets that 503 too.
3. **Should a flagged off-air copy hide the clean pictures?** Talk has a caption of 40 frames over a
   shot from Harbor, and its pull offers Harbor underneath. Add Air, a copy of Talk, and flag it.
   The piece is now `sourced` from Air, caption and all, with nothing underneath, and no clip says
   that it's from a dub. If Air is then lost, the piece is `damaged`, still with nothing underneath.
4. **Should dubs and damaged files count toward `common_in_files`?** A tape, eight flagged dubs and
   one program make ten files, so the program's pull calls the shot `filler`, and takes it from the
   program. Lose the videos of the other nine, and **the tape's unique list leaves that shot out,
   though it's the last copy.** Only the tape's uses warn of it, as `common`.
5. **Should a passage that only dubs hold be sent?** This is the second question in NOTES.md. While
   its original is damaged, the passage comes from the dub. Remove that damaged original, and the
   same download gets 409 `no_source`.
6. **Should a still in a dub stop a pull that doesn't need the dub?** A program and its flagged copy
   share a still of 14,000 frames. A pull of another shot, which an original holds, gets 422.

### What else was tried, and held
- About 7,000 drawn archives and 65,000 passages, against a brute-force model written for this
  review. They had stills, black, common footage, overlays, dubs, uneven offsets and three kinds of
  damage. It compared unique lists, each frame's sources in a trace, passages' lists and bytes, and
  pulls' pieces and tar files.
- Eight files of a million frames that all match, marks of a million frames, 1,000 tapes in one
  pull, stills, slides and loops. No report on one file took over 4 seconds, and a page of `GET
  /unique` over 22 million frames took 19. A video of 40 GiB was uploaded and removed.
- Eight callers who uploaded, checked, flagged, downloaded and removed the same four videos at once,
  through eight `kill -9`s. No acknowledged video was lost, and none was left over.
- Videos that were cut short, removed or uploaded again during each kind of download, and links in
  a video's place. Uploads that were cut short, odd titles, ranges and flags, and repeated keys.

## 2027-01-09, at d57a7b2

This looked where the review above didn't, again on the built server. It found one bug that matters,
and a small one. The code hasn't changed since that review, so its two bugs are still open.

### Bugs, worst first

**1. A pull arrives whole with wrong bytes if its source fails a check and is then mended or
removed.**
- **Input:** the source Harbor has 100 frames of 4 bytes, the source Market has 100 of 400,000
  bytes, and the program News is all of Harbor and then all of Market. Overwrite Harbor's bytes 100
  to 108 on the disk. Begin `GET /files/:id/pull/video?start=0&end=200` on News, read 1 MiB, and
  pause. Check Harbor, which fails. Upload its video again, as README.md advises, and read the rest.
- **Right answer:** the download breaks off. NOTES.md says that it does if a video "fails a check
  before the last clip has been sent". Both it and README.md say that if a video fails or is removed
  partway, either the right bytes arrive or it breaks off. Rule 11 rules it out too.
- **What it did:** all 40,004,096 bytes of its `Content-Length` arrived, the tar unpacked, and
  **`0001` had the wrong bytes.** Harbor is sound by then, so nothing tells the producer to pull
  again.
- **When:** it's the same if the failed check is followed by `DELETE /files/:id`, or by putting the
  video back on the disk and checking it again. With the failed check alone, it rightly breaks off.

**2. `GET /members` ignores `limit` and `from`.** This one does little harm.
- **Input:** `GET /members?limit=1`, with several members.
- **Right answer:** one member and a `next`, since README.md says that lists take `limit` and
  `from`.
- **What it did:** it gave 200 with more members than that.

### For the owner to decide
The notes don't rule these out, but each could hurt a user. All were seen.
1. **Should an upload that's sent as a form be refused?** `curl -F file=@video` gets 201, and the
   form's wrapping is saved as part of the video, so 100 bytes became 297. Its frames are accepted
   and its check passes, but **every offset then points at the wrong bytes,** and a passage came
   back as the form's boundary line. Only the reply's `size` and `sha256` show it. A body with
   `Content-Encoding: gzip` is also saved as it came, and one with `Content-Range` is taken for a
   whole video.
2. **Should frames be refused while there's still room to report on them?** With
   `STET_MEMORY=512M`, 230 files of about 90,000 frames were accepted, and the next list got 500.
   A trace, uses, a passage's download and `GET /unique` then got 503, with nobody else calling.
   After a restart they still did, and so did `POST /login`, so only an archivist who still had a
   token could remove a file. README.md doesn't say how much memory to leave free.
3. **Is the whole list of unique footage fast enough?** Its time grows with the square of the
   archive. All the pages of `GET /unique` took 24 seconds for 250 tapes of an hour each, and six
   minutes for 1,000, though no two tapes shared a frame.
4. **What should happen if `DATA/videos` goes missing while the server runs?** Uploading a video
   again gets 500 `unsure`, and mends nothing. Removing a file gets 204, but if the folder comes
   back, that video stays on the disk with no file, even after a restart.
5. **Should a mended video keep its `etag`?** A client that fetched the wrong bytes before the check
   is told by a 304 that its copy is current. With `If-Range`, it gets the rest to join on to them.

### What else was tried, and held
- Accounts: odd names, passwords, logging out across a restart, a name that's used again, and a
  member who's removed during an upload and each kind of download. More than 20 logins to one
  account end its oldest session, and a slow upload on that session got 504.
- Data from the builds at 41e807e and aab0556, each killed during an upload. It kept its files,
  marks, policy, members and any failed check. The old builds refuse data that has a flagged dub.
- 13,700 reports of uses and `common` against a brute-force model, as marks, frames, files and the
  policy changed.
- 1,800 uploads and mends whose clients hung up just after the last byte, one that was dropped after
  10 GiB, and some that the disk refused. Also SIGTERM while busy, a second server on the same data,
  and a linked `DATA/videos`, which needs `MORE_DATA`.
- Each kind of download from a video of 12 GiB, `HEAD` on each, and removing that video just after a
  check. A hard link or a `chmod` during a pull. Odd frame lists, marks, policies and cursors.
- 64 traces at once, and 16 frame lists at once, each of a million frames. A pull of a million
  pieces. An archive of 90 million frames, where a trace took about a second, and a restart four.
