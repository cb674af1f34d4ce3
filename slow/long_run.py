#!/usr/bin/env python3
# Sends one signal to an unpack of the owner's long, faint run, and of others. This takes a quarter
# of an hour, so run it by hand, on an idle machine: PROGRAM=tmp/ringpack slow/long_run.py
import glob
import os
import signal
import subprocess
import tempfile
import time

PROGRAM = os.path.abspath(os.environ["PROGRAM"])


def pack(frame, frames, side, pixel_type):
    options = f"--width {side} --height {side} --type {pixel_type} --frames {frames}".split()
    subprocess.run([PROGRAM, "pack", "-", "packed", *options], input=frame * frames, check=True)


def sample(side, background):
    command = [PROGRAM, "sample", "-", "--side", str(side), "--background", str(background)]
    return subprocess.run(command, check=True, capture_output=True).stdout[128:]


def check(number, *options):
    with open("out", "w") as file:
        file.write("old")
    unpack = subprocess.Popen([PROGRAM, "unpack", "packed", "out", *options])
    while not glob.glob(".out*"):
        assert unpack.poll() is None
        time.sleep(0.01)

    time.sleep(0.1)
    start = time.monotonic()
    unpack.send_signal(number)
    assert unpack.wait() == -number
    seconds = time.monotonic() - start
    print(f"{number.name} took {seconds:.2f} s", *options)
    assert sorted(os.listdir()) == ["out", "packed"] and os.path.getsize("out") == 3
    assert seconds < 2


def check_each_signal():
    check(signal.SIGINT)
    check(signal.SIGTERM, "--type", "i64")
    check(signal.SIGHUP, "--type", "i32be")


# A shell's & would have the program ignore Ctrl-C.
signal.signal(signal.SIGINT, signal.default_int_handler)
with tempfile.TemporaryDirectory() as folder:
    os.chdir(folder)
    pack(sample(1024, 0.1), 1000, 1024, "i32")
    check_each_signal()

    # Narrow pixels take the longest to decode, for each byte.
    pack(sample(1024, 0.1)[::4], 1000, 1024, "u8")
    check_each_signal()

    # The longest run there can be. It's small enough to keep, so it isn't decoded again.
    pack(sample(48, 1000), 65535, 48, "i32")
    check_each_signal()
