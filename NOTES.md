# Notes

## Open questions about the spec
- **Should rule 5 cover a short, faint run whose pixels are both very uneven and very hot?** The
  one in README.md's Limits is 5.4% above its noise, since 50 frames say little about each pixel.
- **Does rule 14's 2% cover the mask's own size?** With close gap rows and columns together, the
  mask is much of a faint image's file, and the format's cost for it depends on where the columns
  start. Wide gaps also cover more pixels from some starts than from others. Either can pass 2%,
  with the rings found. The first could only be mended by a new format, so it's left as it is.

The owner has settled the rest, and README.md has the limits that were measured.
- **A count that `unpack --type` can't hold** is refused, even if it's masked. It isn't to be
  replaced.
- **A PGM header that ends in CR LF** is read as the format says, which shifts the pixels by a byte.
- **Formats.** PGM, .npy and raw pixels are the formats for now.
- **Gaps.** They're guessed from the pixels' values, and `--gap` names a marker. No mask file is
  asked for, and the guessing needn't get sharper.
- **"Approach the size that counting noise allows"** means within 2% of the Poisson entropy of the
  true intensities, for a clean pattern of 512 by 512 pixels or more, with a background of 0.1 to
  1,000 counts. Up to 4% is accepted for steep or very bright rings at 512 by 512, and the format
  isn't to change for that.
- **Rule 5 doesn't cover** tilted detectors, masking every other row and column, or widely scattered
  dead pixels without `--gap`.
- **The center and the stretch in `info`** are what packed best. With faint rings or none, they
  aren't a measurement.
- **Pixels are plain counts,** with no offset or gain.
- **Packed files come from our own instruments.** A forged one may be slow to refuse, and there's to
  be no limit on size.
- **Only files that the command names are protected.** What the shell redirects is up to the user.

## Rules that must always hold
1. Unpacking gives me back the file that I packed, byte for byte, so every count is exact, with or
   without `--gap`. A 64-bit count is never cut down to fit. A frame that's taken alone has exactly
   the counts that it had in its run. With `--type` I get only the pixels, and every count is still
   exact: none is wrapped or clamped to fit.
2. Every pixel belongs to exactly one band, or to the mask.
3. A packed file unpacks the same on every machine: whatever decoding depends on is worked out in
   integers.
4. A damaged file is refused, even if the damage is in a frame that I didn't ask for. It never
   crashes the program or gives me wrong counts.
5. A powder pattern packs to nearly the size that its counting noise allows. So does a run of them,
   within 5%, even if the detector has gaps, hot pixels, or uneven pixels or panels. That's for 50
   or more frames with both sides at least 256. Up to 7% is accepted on an uneven detector whose
   rings are over four times the background.
6. Looking for rings never costs me: without useful ones, an image's or a frame's pixels are
   predicted from neighbors.
7. A command that fails never harms my input, or leaves half an output file.
8. Every file that was packed earlier still unpacks, byte for byte. An input only packs to other
   bytes than before if the owner has allowed that change.
9. A run never packs larger than its frames do one by one, as raw pixels with the same `--gap`, plus
   its headers and trailing bytes, plus 32 bytes.
10. In a run of 200 frames of 512 by 512, any one unpacks in at most a fifth of the time of all.
11. With `--type`, the output has one pixel for each pixel of the image, frame or run, in the same
    order, and nothing else. It never leaves out an image that directly follows, unless I ask for
    one frame.
12. Without `--type`, `unpack` writes just what it did before there was that option, as fast.
13. One Ctrl-C, SIGTERM or SIGHUP leaves the old output or the whole new one, and nothing else. It
    stops the command within about two seconds, however large the output.
14. Evenly spaced gap rows, columns or both don't hide the rings, and where they start changes the
    size by 2% at most. Masking every other row and column isn't covered.

## Other rules that a user would notice
- Rings are "useful" if they make the file smaller. Flat noise may get a single band, which `info`
  calls one average for the whole image.
- An output file that already exists is replaced, unless it's the named input.
- A second signal, SIGKILL or a power loss can leave a half-written output in a hidden file beside
  it, until the next command that writes that output.
- Headers, and any bytes after the last pixel, are stored uncompressed.
- A three-dimensional .npy, or raw pixels with `--frames`, is a run even if it has one frame. A PGM
  with one image is a single image.
- A PGM's run ends at the first thing that isn't a whole image of the same size and type, even a
  blank line. Its frames may state different maximums, if those mean the same type.
- A frame from a .npy gets a new header of version 1, with the type spelled as the run's was.
- `info --frame 0` on a single image prints the same lines as for a frame, so it has no `size:`.
- A damaged file exits with 1 even if `--frame` names a frame that isn't there.
- A frame's mask is the one that it would get alone, whether or not the run shares part of it.
- `info --frame` calls a frame's method rings whether or not it uses the run's sensitivities. On an
  uneven detector, that may be so even for a flat frame, if it makes the file smaller.
- Panels that differ can hide the rings from the search. A run of 16 frames or more finds them again
  if they change during it. If they don't, they pack about as well as part of the sensitivities.
- A picture that's in every frame is left to neighbors if it's smooth all over. One with sharp edges
  can't be told from a detector's panels, so it may be stored as sensitivities.
- With `--frame`, the whole file's checksum is tested, but only that frame is decoded. So a forged
  file may give one frame, with its right counts, though `unpack` refuses the whole.
- Whether `unpack --type` fits is decided by the counts that would be written, and not by the packed
  type. So one frame may fit where its run doesn't.
- A damaged file is called damaged, even if `--type` would be refused too. If another image follows
  and the counts don't fit either, the message is about the image.
- `P5` with no white space after it also counts as another image, if it begins a valid PGM header,
  as `P5# comment` can. White space includes vertical tabs and form feeds.
- A PGM of several images that was packed before there were runs is still a single image with
  trailing bytes, so `--type` refuses it. Unpacking it and packing it again makes it a run.
- A build from before runs says that a packed run is from another version.
- A raw file has to be exactly the size that its options describe.
- A 64-bit image packs to at most 16 bytes more than the same counts in the 32-bit type that holds
  them, with a header of the same length. A build from before 64-bit types calls its file damaged.
- A `--gap` that the pixels' type can't hold is a wrong command. The type decides, and not a PGM's
  stated maximum or the limit of 32 bits. If no pixel holds it, the file is the same as without it.
- Any option but `--gap` may be repeated, and its last value is used.
- `--gap` doesn't excuse a 64-bit pixel from the limit of 32 bits.
- `info` counts the pixels that `--gap` named as masked.
- The mask takes negative values, 65,534 and 65,535, zeros in a bright image, and the image's two
  largest values if they're far commoner than the next, as saturated pixels are too. Any of those
  that starts a new patch at more than one pixel in eight is left as noise.
- The mask also takes rows and columns of one value, runs of zeros that the rings make all but
  impossible, and large areas of zeros if that makes the file smaller.
- The center may be up to four of the image's longer sides from its middle. The rings may be up to
  about 28% longer one way than the other, or more in some directions.
- `info` counts x and y from 0 at the first pixel. For a .npy file in Fortran order, x and y are
  swapped, and so are the width and the height.
- `info` tests the packed file's checksum and its structure, but doesn't decode its pixels. So it
  may describe a forged file that `unpack` refuses.
