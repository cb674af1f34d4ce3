# Notes

## Open questions about the spec
- **Which files hold the images?** SPEC.md names no format. The program reads binary PGM, NumPy's
  .npy and raw pixels, all of whole numbers. It doesn't read NeXus, TIFF or CBF.
- **How is a panel gap marked?** SPEC.md doesn't say, and there's no mask file. The program finds
  gaps from the pixels' values. A wrong guess only costs bytes, but it can hide the rings: gaps of
  9,999 among brighter spots pack about 23% above the noise. Gaps of 0 in a background of 0.1 are
  commonly 3 to 8% above, and 23% if they're most of the image. Is an option that names the marker,
  or a mask file, wanted?
- **How near is "approach the size that counting noise allows"?** It's taken to mean within 2% of
  the Poisson entropy of the true intensities, for a clean pattern of 512 by 512 pixels or more, with
  a background of 0.1 to 1,000 counts. In a smaller or brighter one, the bands are a larger share.
  Steep rings miss that today at 512 by 512, even with the right center. On a background of 1,000,
  25 to 40 rings can be 2.6% above. Rings that peak at 40,000 to 200,000 counts were 2.2 to 3.6%
  above, on a background of 20 to 1,000. Those tried at 1024 by 1024 were under 2%. Mending it would
  take a new version of the format, such as bands with a slope. Is that wanted?
- **Are the pixels plain counts?** They're taken to be. With 1,000 added to each, a pattern lost its
  rings and was 12% above its noise, and with each multiplied by 4 it was 43% above. An offset and a
  gain would take a new version of the format too.
- **Will files come from strangers?** A forged file of 17 KB, whose mask has 4 billion runs, keeps
  `info` busy for two and a half minutes, and `unpack` parses it in the same way. It's within the
  format's limits, so refusing it would take a limit on an image's size or on its runs.
- **Should a redirected input be protected too?** `pack - f < f` replaces f with its packed form, and
  `pack f - >> f` adds that to its end. Only files that the command names are compared.

## Rules that must always hold
1. Unpacking gives me back the file that I packed, byte for byte, so every count is exact, with or
   without `--gap`. A 64-bit count is never cut down to fit.
2. Every pixel belongs to exactly one band, or to the mask.
3. A packed file unpacks the same on every machine: whatever decoding depends on is worked out in
   integers.
4. A damaged file is refused. It never crashes the program or gives me wrong counts.
5. A powder pattern packs to nearly the size that its counting noise allows.
6. Looking for rings never costs me: without useful ones, pixels are predicted from neighbors.
7. A run that fails never harms my input, or leaves half an output file.
8. Files that were packed earlier still unpack, and an image that was accepted before packs to the
   same bytes when I give no `--gap`.

## Other rules that a user would notice
- Rings are "useful" if they make the file smaller. Flat noise may get a single band, which `info`
  calls one average for the whole image.
- An output file that already exists is replaced, unless it's the named input.
- Ctrl-C, SIGTERM and SIGHUP remove a half-written output. SIGKILL or a power loss can leave it in a
  hidden file beside the output, until the next run that writes that output.
- A header, and any bytes after the pixels, are stored uncompressed. So only the first image of a
  PGM that has several is compressed.
- A raw file has to be exactly the size that its options describe.
- A 64-bit image packs to at most 16 bytes more than the same counts in the 32-bit type that holds
  them, with a header of the same length. A build from before 64-bit types calls its file damaged.
- A `--gap` that the pixels' type can't hold is a wrong command. The type decides, and not a PGM's
  stated maximum or the limit of 32 bits. If no pixel holds it, the file is the same as without it.
- `--gap` doesn't excuse a 64-bit pixel from the limit of 32 bits.
- `info` counts the pixels that `--gap` named as masked.
- The mask takes negative values, 65,534 and 65,535, zeros in a bright image, and the image's two
  largest values if they're far commoner than the next, as saturated pixels are too. Any of those
  that starts a new patch at more than one pixel in eight is left as noise.
- The mask also takes rows and columns of one value, runs of zeros that the rings make all but
  impossible, and large areas of zeros if that makes the file smaller.
- The center may be up to four of the image's longer sides from its middle. The rings may be up to
  about 28% longer one way than the other, or more in some directions.
- `info` counts x and y from 0 at the first pixel. For a .npy file in Fortran order, x and y are
  swapped, and so are the width and the height.
- `info` tests the packed file's checksum and its structure, but doesn't decode its pixels. So it
  may describe a forged file that `unpack` refuses.
