#!/usr/bin/env python3
# Runs the built program on a PGM with as many images as a run can have, and with one more.
import subprocess

from program import PROGRAM, round_trip, run

# The last image is one too many, so it's kept as trailing bytes.
images = [b"P5 2 1 255\n" + k.to_bytes(2, "big") for k in range(65536)]
round_trip(b"".join(images))
assert b"frames:  65,535\n" in run("info", "packed")
assert run("unpack", "packed", "-", "--frame", "65534") == images[65534]
assert run("unpack", "packed", "-", "--frame", "65534", "--type", "u8") == images[65534][-2:]
refused = subprocess.run([PROGRAM, "unpack", "packed", "-", "--type", "u8"], capture_output=True)
assert (refused.returncode, refused.stdout) == (1, b"") and b"another image" in refused.stderr

round_trip(b"".join(images[:-1]))
assert run("unpack", "packed", "-", "--type", "u8") == b"".join(image[-2:] for image in images[:-1])
