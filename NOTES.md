# Notes

## Open questions about the spec
None. The owner has settled these, and README.md has the limits that were measured.
- **Formats.** PGM, .npy and raw pixels are the formats for now.
- **Gaps.** They're guessed from the pixels' values, and `--gap` names a marker. No mask file is
  asked for, and the guessing needn't get sharper.
- **"Approach the size that counting noise allows"** means within 2% of the Poisson entropy of the
  true intensities, for a clean pattern of 512 by 512 pixels or more, with a background of 0.1 to
  1,000 counts. Up to 4% is accepted for steep or very bright rings at 512 by 512, and the format
  isn't to change for that.
- **Pixels are plain counts,** with no offset or gain.
- **Packed files come from our own instruments.** A forged one may be slow to refuse, and there's to
  be no limit on size.
- **Only files that the command names are protected.** What the shell redirects is up to the user.

## Rules that must always hold
1. Unpacking gives me back the file that I packed, byte for byte, so every count is exact, with or
   without `--gap`. A 64-bit count is never cut down to fit.
2. Every pixel belongs to exactly one band, or to the mask.
3. A packed file unpacks the same on every machine: whatever decoding depends on is worked out in
   integers.
4. A damaged file is refused. It never crashes the program or gives me wrong counts.
5. A powder pattern packs to nearly the size that its counting noise allows.
6. Looking for rings never costs me: without useful ones, pixels are predicted from neighbors.
7. A run that fails never harms my input, or leaves half an output file.
8. Files that were packed earlier still unpack, and an image that was accepted before packs to the
   same bytes when I give no `--gap`.

## Other rules that a user would notice
- Rings are "useful" if they make the file smaller. Flat noise may get a single band, which `info`
  calls one average for the whole image.
- An output file that already exists is replaced, unless it's the named input.
- Ctrl-C, SIGTERM and SIGHUP remove a half-written output. SIGKILL or a power loss can leave it in a
  hidden file beside the output, until the next run that writes that output.
- A header, and any bytes after the pixels, are stored uncompressed. So only the first image of a
  PGM that has several is compressed.
- A raw file has to be exactly the size that its options describe.
- A 64-bit image packs to at most 16 bytes more than the same counts in the 32-bit type that holds
  them, with a header of the same length. A build from before 64-bit types calls its file damaged.
- A `--gap` that the pixels' type can't hold is a wrong command. The type decides, and not a PGM's
  stated maximum or the limit of 32 bits. If no pixel holds it, the file is the same as without it.
- `--gap` doesn't excuse a 64-bit pixel from the limit of 32 bits.
- `info` counts the pixels that `--gap` named as masked.
- The mask takes negative values, 65,534 and 65,535, zeros in a bright image, and the image's two
  largest values if they're far commoner than the next, as saturated pixels are too. Any of those
  that starts a new patch at more than one pixel in eight is left as noise.
- The mask also takes rows and columns of one value, runs of zeros that the rings make all but
  impossible, and large areas of zeros if that makes the file smaller.
- The center may be up to four of the image's longer sides from its middle. The rings may be up to
  about 28% longer one way than the other, or more in some directions.
- `info` counts x and y from 0 at the first pixel. For a .npy file in Fortran order, x and y are
  swapped, and so are the width and the height.
- `info` tests the packed file's checksum and its structure, but doesn't decode its pixels. So it
  may describe a forged file that `unpack` refuses.
