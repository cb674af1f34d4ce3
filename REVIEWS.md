# Reviews

## 2027-01-09, of 3957585

I found no lost count, wrong count or panic. I did find runs that pack larger than rule 5 in
NOTES.md allows: within 5% of their noise, "even if its frames are small and the detector has gaps
or uneven pixels". README.md's Limits name none of the three below. All of the runs are simulated.

### Bugs, worst first

**1. Hot pixels in a faint run cost up to 13%.**
- *Input:* the owner's faint run, which is 200 frames of 256 by 256 on a background of 0.1, with -1
  outside a circle of radius 125. Its 12 rings have a deviation of 1.5 pixels, add 0.02 to 0.1
  counts and grow by 2%, and the beam varies by 20%. One pixel in 100, the same in every frame, is
  30 times as sensitive as the rest.
- *Right:* within 5% of the noise of the true intensities, by rule 5.
- *Got:* 770,664 bytes where the noise is 685,119, or 12.5% above, and 12.7% with another seed. With
  3 hot pixels in 1,000 it's 5.6%. `info --frame` says `neighbors` for each of the five frames that
  I looked at. With no hot pixels it's 1.7%, and with rings twice as high, 4.0%.

**2. Panels that differ in sensitivity can hide a bright run's rings, which costs 6 to 11%.**
- *Input:* 50 frames on a background of 1,000, from 16 panels that differ by 10%. This writes them,
  and prints their noise in bytes:

      import math, random
      random.seed(2)
      panels = [random.gauss(1, 0.1) for _ in range(16)]
      bits = 0
      with open("run.raw", "wb") as out:
          for k in range(50):
              for y in range(256):
                  for x in range(256):
                      r = math.hypot(x - 120, y - 140) / (1 + 0.02 * k / 49)
                      mean = 1000 + 300 * math.exp(-(r % 15 - 7.5) ** 2 / 4.5)
                      mean *= panels[y // 64 * 4 + x // 64]
                      out.write(round(random.gauss(mean, mean ** 0.5)).to_bytes(2, "little"))
                      bits += math.log2(2 * math.pi * math.e * mean) / 2
      print(round(bits / 8))

  Then `pack run.raw run.rpk --width 256 --height 256 --type u16 --frames 50`.
- *Right:* within 5% of 2,885,348 bytes, by rule 5. The rings stand nine deviations above the noise.
  Seeds 1, 3 and 4 pack 1.2% above, and their center is found at x 120, y 140.
- *Got:* 3,057,273 bytes, or 6.0% above, and 14 frames fall back to neighbors. With panels that
  differ by 20%, three seeds in four are over 6%. With such panels and rings that add up to 1,000
  counts, one run was 11.1% above, and `info --frame` put its center 55 pixels from the true one.

**3. The owner's uneven run goes just over 5% if its rings are bright.**
- *Input:* 50 frames of 256 by 256 on a background of 1,000, whose columns differ by 5% and single
  pixels by another 5%. The 12 rings have a deviation of 1 to 1.5 pixels and grow by 2%, and the
  beam varies by 20%.
- *Right:* within 5%, by rule 5.
- *Got:* 5.1 to 5.4% if the rings add 4 to 20 times the background, and there's -1 outside a circle
  of radius 125. With no circle, and rings that add 10 to 50 times, it's 6.4%. README.md's table
  has 4.4% for its own run with rings 50 times as bright.

### For the owner to decide
- **Should `unpack --type` warn when it leaves out whole images?** Pack
  `P5\n2 2\n255\nabcd\nP5\n2 2\n255\nefgh\n`, which has a newline after each image. `--type u8` then
  gives just `abcd`, with exit code 0 and no message. So it does for two arrays that were saved to
  one .npy file, and by NOTES.md for a PGM that was packed before there were runs. The other images
  are trailing bytes, so that's by the rules, and a plain `unpack` restores them. But someone who
  reads only the pixels loses frames unawares.
- **Should a PGM whose header ends in CR LF be refused by `--type`?** `P5\r\n2 2\r\n255\r\nabcd`
  gives `\nabc`, so every pixel is one byte off. That's how the format says to read it.
- **How small a frame does rule 5 cover?** The uneven run was 4.2 to 5.4% above its noise at 128 by
  128, and 6 to 8% at 64 by 64. The faint one was 4.7% and 9 to 13%. Short runs miss too, as
  README.md says: 6.6% for 10 uneven frames.
- **Is a refusal right for `--type u16` on gaps of -1?** That's NOTES.md's open question. It works
  as written, but it leaves no way to get such an image as `u16`, which the ticket asks for by name.

### What else I tried, and found sound
- About 15,000 drawn runs, as raw pixels, PGM and .npy in both orders, with all 14 types, extreme
  counts, frames from 1 by 1 up, and `--gap`. I compared the whole file, one frame, its .npy header,
  `--type` and its refusals with Python's answers. A flipped bit or a cut was always refused, and the
  bound on a run's size held on the fifth of them where I tested it.
- About 150 simulated patterns and runs against their noise: far centers, strong stretch, long thin
  images, beam stops, beams that drop out, and pixels that are dead or die.
- A run of 4.6 GB through a pipe, two frames of 9,000 by 9,000, and 65,535 frames of one pixel. One
  frame of 200 took at most an 11th of the time of all, in 8 kinds of run.
- Links to the input, dangling links, a full disk, a limit on file size, a closed output, piping the
  program into itself, two commands with one output, the three signals, `nohup` and wrong options.

## 2027-01-09, of 429a63e

This second review looked where the first didn't. A plain `unpack` always gave back its file, and
nothing panicked. I found three bugs. All of the images are simulated.

### Bugs, worst first

**1. A PGM of more than 65,535 images loses the rest to `--type`, with no warning.**
- *Input:* 70,000 images of 8 by 8, with nothing between them:

      python3 -c 'import sys; sys.stdout.buffer.write((b"P5\n8 8\n255\n" + bytes(range(64))) * 70000)' > long.pgm
      ./ringpack pack long.pgm long.rpk
      ./ringpack unpack long.rpk - --type u8 | wc -c

- *Right:* 4,480,000 bytes, or else a refusal by `pack`, as for a .npy or raw run that's too long.
  NOTES.md says that a PGM's run ends at the first thing that isn't a whole image of the same size
  and type, and image 65,536 is one.
- *Got:* 4,194,240 bytes, so 4,465 frames are missing. Both commands exit with 0 and print no
  message. `info` says 65,535 frames, and `--frame 65535` is a wrong command. A plain `unpack` does
  restore them all.

**2. Ctrl-C during a large `unpack` leaves gigabytes in a hidden file.**
- *Input:* a faint run of 1,000 frames (4.2 GB, or 27 MB packed). Send one SIGINT, SIGTERM or SIGHUP
  to the last command, half a second after the hidden file appears beside `out.raw`:

      ./ringpack sample s.npy --background 0.1
      for i in $(seq 1000); do tail -c +129 s.npy; done > run.raw
      ./ringpack pack run.raw run.rpk --width 1024 --height 1024 --type i32 --frames 1000
      ./ringpack unpack run.rpk out.raw

- *Right:* it stops and removes what it wrote. NOTES.md says that those three signals remove a
  half-written output, and rule 7 says that a command that fails never leaves half of one.
- *Got:* it goes on writing for 5 seconds, prints "stopped: the grace period after a signal ran out"
  and leaves a `.saving~` file of 2.4 GB. That happened with each signal, and with `--type i64` too
  (3.3 to 3.8 GB). A run of the same size on a background of 20 cleaned up after 3 seconds, but with
  `--type i64` it left 7 to 8 GB in two tries of three. Pressing Ctrl-C twice, a quarter of a second
  apart, left 657 MB from a run of just 100 frames with `--type i64`.
- The old output is unharmed, and the next command that writes that output removes the hidden file.
  A faster machine may need a longer run to show this.

**3. Evenly spaced gap rows can lose the rings, depending on which row they start at.**
- *Input:* `sample s.npy --side 4096`, with -1 in the first row of every 64, as between panels:

      side, period, first = 4096, 64, 0
      data = bytearray(open("s.npy", "rb").read())
      for y in range(first, side, period):
          data[128 + 4 * side * y:128 + 4 * side * (y + 1)] = b"\xff" * (4 * side)
      open("gaps.npy", "wb").write(data)

- *Right:* about the size that `first = 1` gives, by rings. SPEC.md has gaps and spots treated
  separately, and neighbors only for an image without useful rings. Rule 5 asks for nearly the noise.
- *Got:* `info` says `neighbors` for each of these, and `--gap -1` changes nothing.

  | Side | Period | `first = 0` | `first = 1` | Cost |
  |-|-|-|-|-|
  | 4096 | 64 | 8,894,002 | 8,351,894 | 6% |
  | 2048 | 16 | 2,170,646 | 2,017,650 | 8% |
  | 1000 | 8 | 509,626 | 463,402 | 10% |
  | 1024 | 4 | 463,366 | 417,442 | 11% |
  | 640 | 2 | 135,348 | 114,460 | 18% |

- It takes certain pairs of side and period: 1024 with 64, and 512 with 8, are fine. There seem to be
  two kinds, since 4096 with 64 only fails if the image has spots, and 1000 with 8 fails without any.
- At 8192 by 8192, with spots and the edge pixels of each 256 by 256 chip masked, it's 3.6% above the
  noise, against 0.3% with the gaps moved by two pixels. A run of 50 frames of 256 by 256, with every
  third row masked, is 18% above, against 1.4% with the gaps a row lower.
- With every other row and every other column masked, 512 by 512 is 30 to 33% above.

### For the owner to decide
- **Should a second `--gap` be refused, or obeyed?** `--gap 20 --gap -1` masks only -1, and says
  nothing. Someone whose detector has two markers would write just that.
- **Should a run whose dead pixels are too scattered for the mask still meet rule 5?** With a fifth
  of them holding -1, the same in each of 50 frames on a background of 20, none is masked and the run
  is 45% above its noise. With 16% it's 1.5%, and with `--gap -1`, 1.7%. NOTES.md gives the limit of
  one in eight, but README.md's Limits don't give its cost.
- **Does rule 5 cover a tilted detector?** If the rings' scale changes by 1% from one edge to the
  other, 512 by 512 on a background of 1,000 is 8 to 9% above its noise, against 0.7% with no tilt.
  SPEC.md only asks for a slight stretch.
- **Two more cases for the first review's questions.** A PGM whose writer states each frame's own
  maximum ends its run at the first dark frame that needs only 8 bits, and `--type` silently stops
  there. And thin frames miss rule 5 by more than square ones: 10% for 1280 by 8, and 48% for 1280
  by 1.

### What else I tried, and found sound
- 3,000 drawn images and runs that aren't powder patterns: checkerboards, ramps, stripes, lone peaks
  and heavy tails, with and without noise, in all 14 types. None panicked, failed its check or took
  over 5 seconds, and each packed to the same bytes on one core as on four.
- Rule 8, on those same inputs, against builds of five earlier commits (98c4efc, d55c8cc, 90f02bf,
  f5f2abd and 0a552b9), as far as each had the options. Their files all unpack, with and without
  `--type`, and the last three pack to the same bytes as today's.
- Rule 12, against 0a552b9, on four large files. A plain `unpack` is as fast, in the same memory.
- 2,500 drawn clean patterns with sides of 512 to 1,500, with thin, broad, few or evenly spaced rings
  and far centers. All were within 2% of their noise.
- Huge, negative and malformed numbers in options; names of 255 bytes, or that aren't UTF-8; hard
  links, a named pipe and a private output's mode; two packed files joined; a packed file packed
  again; and PGM pixels that spell a PGM header.
