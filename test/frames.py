#!/usr/bin/env python3
# Runs the built program on runs that are too long for the other tests.
import math
import random
import subprocess
import time

from program import PROGRAM, round_trip, run


def seconds(*arguments):
    """The best of several tries, since other tests share the machine."""
    times = []
    for _ in range(5):
        start = time.monotonic()
        subprocess.run([PROGRAM, *arguments], check=True, stdout=subprocess.DEVNULL)
        times.append(time.monotonic() - start)
    return min(times)


def blotches(x, y):
    mean = 30 + 25 * math.sin(x / 23 + 2 * math.sin(y / 41)) * math.cos(y / 17)
    return max(round(random.gauss(mean, math.sqrt(mean))), 0)


# A smooth picture that's in every frame mustn't be taken for the detector's sensitivity.
random.seed(1)
pixels = bytes(blotches(x, y) for _ in range(20) for y in range(128) for x in range(128))
round_trip(pixels, "--width", "128", "--height", "128", "--type", "u8", "--frames", "20")
for k in range(20):
    assert run("info", "packed", "--frame", str(k)).endswith(b"method:  neighbors\n")

# No frame leans on another, so twenty that repeat take as long to unpack as any two hundred.
frames = [run("sample", "-", "--side", "512", "--seed", str(k))[128:] for k in range(20)] * 10
round_trip(b"".join(frames), *"--width 512 --height 512 --type i32 --frames 200".split())
whole = seconds("unpack", "packed", "-")
for k in (0, 199):
    assert run("unpack", "packed", "-", "--frame", str(k)) == frames[k]
    one = seconds("unpack", "packed", "-", "--frame", str(k))
    print(f"frame {k} takes {one:.3f} s, and all of them {whole:.3f} s")
    assert 5 * one <= whole
