# Reviews

## 2027-01-09, of 3957585

I found no lost count, wrong count or panic. I did find runs that pack larger than rule 5 in
NOTES.md allows: within 5% of their noise, "even if its frames are small and the detector has gaps
or uneven pixels". README.md's Limits name none of the three below. All of the runs are simulated.

### Bugs, worst first

**1. Hot pixels in a faint run cost up to 13%.**
- *Input:* the owner's faint run, which is 200 frames of 256 by 256 on a background of 0.1, with -1
  outside a circle of radius 125. Its 12 rings have a deviation of 1.5 pixels, add 0.02 to 0.1
  counts and grow by 2%, and the beam varies by 20%. One pixel in 100, the same in every frame, is
  30 times as sensitive as the rest.
- *Right:* within 5% of the noise of the true intensities, by rule 5.
- *Got:* 770,664 bytes where the noise is 685,119, or 12.5% above, and 12.7% with another seed. With
  3 hot pixels in 1,000 it's 5.6%. `info --frame` says `neighbors` for each of the five frames that
  I looked at. With no hot pixels it's 1.7%, and with rings twice as high, 4.0%.

**2. Panels that differ in sensitivity can hide a bright run's rings, which costs 6 to 11%.**
- *Input:* 50 frames on a background of 1,000, from 16 panels that differ by 10%. This writes them,
  and prints their noise in bytes:

      import math, random
      random.seed(2)
      panels = [random.gauss(1, 0.1) for _ in range(16)]
      bits = 0
      with open("run.raw", "wb") as out:
          for k in range(50):
              for y in range(256):
                  for x in range(256):
                      r = math.hypot(x - 120, y - 140) / (1 + 0.02 * k / 49)
                      mean = 1000 + 300 * math.exp(-(r % 15 - 7.5) ** 2 / 4.5)
                      mean *= panels[y // 64 * 4 + x // 64]
                      out.write(round(random.gauss(mean, mean ** 0.5)).to_bytes(2, "little"))
                      bits += math.log2(2 * math.pi * math.e * mean) / 2
      print(round(bits / 8))

  Then `pack run.raw run.rpk --width 256 --height 256 --type u16 --frames 50`.
- *Right:* within 5% of 2,885,348 bytes, by rule 5. The rings stand nine deviations above the noise.
  Seeds 1, 3 and 4 pack 1.2% above, and their center is found at x 120, y 140.
- *Got:* 3,057,273 bytes, or 6.0% above, and 14 frames fall back to neighbors. With panels that
  differ by 20%, three seeds in four are over 6%. With such panels and rings that add up to 1,000
  counts, one run was 11.1% above, and `info --frame` put its center 55 pixels from the true one.

**3. The owner's uneven run goes just over 5% if its rings are bright.**
- *Input:* 50 frames of 256 by 256 on a background of 1,000, whose columns differ by 5% and single
  pixels by another 5%. The 12 rings have a deviation of 1 to 1.5 pixels and grow by 2%, and the
  beam varies by 20%.
- *Right:* within 5%, by rule 5.
- *Got:* 5.1 to 5.4% if the rings add 4 to 20 times the background, and there's -1 outside a circle
  of radius 125. With no circle, and rings that add 10 to 50 times, it's 6.4%. README.md's table
  has 4.4% for its own run with rings 50 times as bright.

### For the owner to decide
- **Should `unpack --type` warn when it leaves out whole images?** Pack
  `P5\n2 2\n255\nabcd\nP5\n2 2\n255\nefgh\n`, which has a newline after each image. `--type u8` then
  gives just `abcd`, with exit code 0 and no message. So it does for two arrays that were saved to
  one .npy file, and by NOTES.md for a PGM that was packed before there were runs. The other images
  are trailing bytes, so that's by the rules, and a plain `unpack` restores them. But someone who
  reads only the pixels loses frames unawares.
- **Should a PGM whose header ends in CR LF be refused by `--type`?** `P5\r\n2 2\r\n255\r\nabcd`
  gives `\nabc`, so every pixel is one byte off. That's how the format says to read it.
- **How small a frame does rule 5 cover?** The uneven run was 4.2 to 5.4% above its noise at 128 by
  128, and 6 to 8% at 64 by 64. The faint one was 4.7% and 9 to 13%. Short runs miss too, as
  README.md says: 6.6% for 10 uneven frames.
- **Is a refusal right for `--type u16` on gaps of -1?** That's NOTES.md's open question. It works
  as written, but it leaves no way to get such an image as `u16`, which the ticket asks for by name.

### What else I tried, and found sound
- About 15,000 drawn runs, as raw pixels, PGM and .npy in both orders, with all 14 types, extreme
  counts, frames from 1 by 1 up, and `--gap`. I compared the whole file, one frame, its .npy header,
  `--type` and its refusals with Python's answers. A flipped bit or a cut was always refused, and the
  bound on a run's size held on the fifth of them where I tested it.
- About 150 simulated patterns and runs against their noise: far centers, strong stretch, long thin
  images, beam stops, beams that drop out, and pixels that are dead or die.
- A run of 4.6 GB through a pipe, two frames of 9,000 by 9,000, and 65,535 frames of one pixel. One
  frame of 200 took at most an 11th of the time of all, in 8 kinds of run.
- Links to the input, dangling links, a full disk, a limit on file size, a closed output, piping the
  program into itself, two commands with one output, the three signals, `nohup` and wrong options.
