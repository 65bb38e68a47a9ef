# Notes

## Open questions about the spec
- **How is black recognized, when fingerprints are opaque?** The all-zero fingerprint is black, as
  most perceptual hashes have it. Archivists mark any other black as filler.
- **What makes a title sequence "common"?** Being in 10 or more files, a number that archivists can
  change. Famous footage can be in as many, so they can mark it as footage, and it's traced again.
- **What are the run length and the allowed mismatches?** 25 frames and 5, until archivists change
  them. Only frames that agree and aren't filler count toward the length.
- **Is a frame under an overlay traced, and does it survive elsewhere?** Yes to both. A fingerprint
  can't tell a caption from a cutaway, so a cutaway no longer than the allowed mismatches is taken
  for an overlay. With no mismatches allowed, every such frame is listed as surviving only there.
- **What is "ambiguous"?** Two sources have the frame, or one has it in two places whose matches are
  equally long.
- **Which source is "best"?** Of those that hold the whole passage, the one that differs from it in
  the fewest frames. Then the one that spends the most bytes on it, and then the first uploaded.

## Rules that must always hold
1. Two files are said to share footage only if a long enough run of frames agrees, with no more than
   the allowed mismatches. No such run is missed.
2. Black frames and title sequences never make a match.
3. Every frame of a program is reported once, as traced, ambiguous or untraced.
4. The offsets that I'm given are exact, and a passage that I download is exactly those bytes.
5. Footage that no other file matches is never left off the list of what survives in only one file.
6. A video that the archive has accepted is kept, unchanged, until an archivist removes it.
7. Only archivists change the archive, and nobody sees it without signing in.
