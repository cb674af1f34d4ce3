# Notes

## Rules that must always hold
1. Unpacking gives me back the file that I packed, byte for byte, with or without `--gap`. A frame
   that's taken alone has exactly the counts that it had in its run. With `--type` I get one pixel
   for each pixel of the image, frame or run, in the same order, and nothing else. An image that
   directly follows is never left out, unless I ask for one frame. No count is ever cut down,
   wrapped, clamped or replaced to fit, even a masked one.
2. Every pixel belongs to exactly one band, or to the mask.
3. A packed file unpacks the same on every machine: whatever decoding depends on is worked out in
   integers.
4. A damaged file is refused, even if the damage is in a frame that I didn't ask for. It never
   crashes the program or gives me wrong counts.
5. A powder pattern packs to nearly the size that its counting noise allows, which is the Poisson
   entropy of its true intensities. README.md's Limits say what this doesn't cover.
   - A clean pattern of 512 by 512 pixels or more, on a background of 0.1 to 1,000 counts, is within
     2%. Up to 4% is accepted for steep or very bright rings at 512 by 512, and the format isn't to
     change for that.
   - A run of 50 frames or more, with both sides at least 256, is within 5%, even if the detector
     has gaps, hot pixels, or uneven pixels or panels. Up to 7% is accepted on an uneven detector
     whose rings are over four times the background.
   - Evenly spaced gap rows, columns or both don't hide the rings. Where they start changes the size
     by 2% at most, measured against the noise and the mask together.
6. Looking for rings never costs me: without useful ones, an image's or a frame's pixels are
   predicted from neighbors.
7. A command that fails or is stopped never harms my input, or leaves half an output file. One
   Ctrl-C, SIGTERM or SIGHUP stops it within about two seconds, however large the output, and leaves
   the old output or the whole new one, and nothing else.
8. Every file that was packed earlier still unpacks, byte for byte. An input only packs to other
   bytes than before if the owner has allowed that change.
9. A run never packs larger than its frames do one by one, as raw pixels with the same `--gap`, plus
   its headers and trailing bytes, plus 32 bytes.
10. In a run of 200 frames of 512 by 512, any one unpacks in at most a fifth of the time of all.

## Other rules that a user would notice

**Files and options**
- An output file that already exists is replaced, unless it's the named input.
- A second signal, SIGKILL or a power loss can leave a half-written output in a hidden file beside
  it, until the next command that writes that output.
- Any option but `--gap` may be repeated, and its last value is used.
- A raw file has to be exactly the size that its options describe.
- Headers, and any bytes after the last pixel, are stored uncompressed.
- Packed files come from our own instruments, so there's no limit on the size that one stands for.
- A build from before runs says that a packed run is from another version. One from before 64-bit
  types calls their files damaged.

**Rings and the mask**
- Rings are "useful" if they make the file smaller. Flat noise may get a single band, which `info`
  calls one average for the whole image.
- The center may be up to four of the image's longer sides from its middle. The rings may be up to
  about 28% longer one way than the other, or more in some directions.
- The mask takes negative values, 65,534 and 65,535, zeros in a bright image, and the image's two
  largest values if they're far commoner than the next, as saturated pixels are too. Any of those
  that starts a new patch at more than one pixel in eight is left as noise.
- The mask also takes rows and columns of one value, lines of zeros that the rings make all but
  impossible, and large areas of zeros if that makes the file smaller.
- A `--gap` that the pixels' type can't hold is a wrong command. The type decides, and not a PGM's
  stated maximum or the limit of 32 bits.
- `--gap` doesn't excuse a 64-bit pixel from the limit of 32 bits.

**Runs**
- A three-dimensional .npy, or raw pixels with `--frames`, is a run even if it has one frame. A PGM
  with one image is a single image.
- The frames of a PGM may state different maximums, if those mean the same type.
- A frame from a .npy gets a new header of version 1, with the type spelled as the run's was.
- A frame's mask is the one that it would get alone, whether or not the run shares part of it.
- Panels that differ can hide the rings from the search. A run of 16 frames or more finds them again
  if they change during it. If they don't, they pack about as well as part of the sensitivities.
- A picture that's in every frame is left to neighbors if it's smooth all over. One with sharp edges
  can't be told from a detector's panels, so it may be stored as sensitivities.

**Refusals**
- A damaged file is called damaged, and exits with 1, even if `--frame` names a frame that isn't
  there or `--type` would be refused too. If another image follows and the counts don't fit either,
  the message is about the image.
- `P5` with no white space after it also counts as another image, if it begins a valid PGM header,
  as `P5# comment` can. White space includes vertical tabs and form feeds.
- A PGM of several images that was packed before there were runs is still a single image with
  trailing bytes, so `--type` refuses it. Unpacking it and packing it again makes it a run.
- `info` tests the packed file's checksum and its structure, but decodes no pixels, and `--frame`
  decodes only that frame's. So though `unpack` refuses a forged file, `info` may describe it, and
  `--frame` may give one of its frames, with the right counts.

**What `info` prints**
- It counts x and y from 0 at the first pixel. For a .npy file in Fortran order, x and y are
  swapped, and so are the width and the height.
- It counts the pixels that `--gap` named as masked.
- With `--frame 0`, a single image gets the same lines as a frame, so it has no `size:`.
- It calls a frame's method rings whether or not that uses the run's sensitivities. On an uneven
  detector, that may be so even for a flat frame, if it makes the file smaller.
