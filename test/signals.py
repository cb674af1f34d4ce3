#!/usr/bin/env python3
# Sends one signal to each kind of command as it writes a large file. What's measured is how much
# more it writes, which a slow machine doesn't change. slow/long_run.py measures the time.
import glob
import itertools
import os
import signal
import subprocess

from program import PROGRAM, run

BLANK = os.path.join(os.path.dirname(__file__), "blank.rpk")
MOST_BYTES = 16 << 20


def open_hidden_file(process):
    """Returns the hidden file once it has some bytes, or none if the command was too quick."""
    while process.poll() is None:
        for name in glob.glob(".out*"):
            try:
                if os.path.getsize(name) > 0:
                    return open(name, "rb")
            except FileNotFoundError:
                pass


def bytes_after(number, command):
    with open("out", "w") as file:
        file.write("old")
    before = sorted(os.listdir())
    process = subprocess.Popen([PROGRAM, *command], stderr=subprocess.DEVNULL)
    hidden = open_hidden_file(process)
    if hidden is None:
        return None

    with hidden:
        process.send_signal(number)
        size = os.fstat(hidden.fileno()).st_size
        process.wait()
        assert sorted(os.listdir()) == before, command
        if os.path.getsize("out") != 3:
            assert os.path.getsize("out") == os.fstat(hidden.fileno()).st_size, command
        else:
            assert process.returncode == -number, command
        return os.fstat(hidden.fileno()).st_size - size


# Trailing bytes make a large file quickly, and it's written as one piece.
with open("long.pgm", "wb") as file:
    file.write(b"P5 1 1 255 a")
    file.truncate(200 << 20)
run("pack", "long.pgm", "long.rpk")
run("pack", "-", "run.rpk", input=(b"P5 1024 1024 255 " + bytes(1 << 20)) * 20)

commands = [
    ["unpack", BLANK, "out"],  # It's too large to keep, so it's decoded as it's written.
    ["unpack", BLANK, "out", "--type", "u16"],
    ["unpack", "run.rpk", "out", "--type", "i64"],
    ["unpack", "long.rpk", "out", "--frame", "0"],
    ["pack", "long.pgm", "out"],
    ["sample", "out", "--side", "5000"],
]

# A shell's & or nohup would have the program ignore some of these.
numbers = [signal.SIGINT, signal.SIGTERM, signal.SIGHUP]
for number in numbers:
    signal.signal(number, signal.SIG_DFL)

# The best of several tries counts, since other tests can hold up the signal's delivery.
faults = 0
for command, number in zip(commands, itertools.cycle(numbers)):
    for _ in range(5):
        written = bytes_after(number, command)
        print(f"{written} bytes after {number.name}:", *command)
        if written is not None and written <= MOST_BYTES:
            break
    else:
        faults += 1
assert faults == 0
