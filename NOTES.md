# Notes

## Open questions about the spec
- **Which files hold the images?** SPEC.md names no format. The program reads binary PGM, NumPy's
  .npy and raw pixels, all of whole numbers of up to 32 bits. It doesn't read NeXus, TIFF or CBF.
- **How is a panel gap marked?** SPEC.md doesn't say, and there's no mask file. The program finds
  gaps from the pixels' values, and a wrong guess only costs bytes.
- **How near is "approach the size that counting noise allows"?** It's taken to mean within 2% of
  the Poisson entropy of the true intensities, for a clean pattern of 512 by 512 pixels or more, with
  a background of 0.1 to 1,000 counts. In a smaller or brighter one, the bands are a larger share.
  One kind of pattern misses that today: at 512 by 512 and a background near 1,000, 25 to 30 rings
  can be up to 2.5% above, even with the right center. Mending it would take a new version of the
  format, such as bands with a slope. Is that wanted?

## Rules that must always hold
1. Unpacking gives me back the file that I packed, byte for byte, so every count is exact.
2. Every pixel belongs to exactly one band, or to the mask.
3. A packed file unpacks the same on every machine: whatever decoding depends on is worked out in
   integers.
4. A damaged file is refused. It never crashes the program or gives me wrong counts.
5. A powder pattern packs to nearly the size that its counting noise allows.
6. Looking for rings never costs me: without useful ones, pixels are predicted from neighbors.
7. A run that fails never harms my input, or leaves half an output file.

## Other rules that a user would notice
- Rings are "useful" if they make the file smaller. Flat noise may get a single band, which `info`
  calls one average for the whole image.
- An output file that already exists is replaced, unless it's the named input.
- A header, and any bytes after the pixels, are stored uncompressed. So only the first image of a
  PGM that has several is compressed.
- A raw file has to be exactly the size that its options describe.
- The mask takes negative values, 65,534 and 65,535, zeros in a bright image, and the image's two
  largest values if they're far commoner than the next, as saturated pixels are too. It leaves any
  of those that are scattered over more than an eighth of the image, as noise. It also takes rows
  and columns of one value, runs of zeros that the rings make all but impossible, and large areas of
  zeros if that makes the file smaller.
- The center may be up to four of the image's longer sides from its middle. The rings may be up to
  about 28% longer one way than the other, or more in some directions.
- `info` counts x and y from 0 at the first pixel. For a .npy file in Fortran order, x and y are
  swapped, and so are the width and the height.
- `info` tests the packed file's checksum and its structure, but doesn't decode its pixels. So it
  may describe a forged file that `unpack` refuses.
