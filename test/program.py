# Helpers that run the built program, for the Python scripts.
import os
import subprocess

PROGRAM = os.environ["PROGRAM"]


def run(*arguments, input=None):
    """Expects the command to succeed, and returns its standard output."""
    command = [PROGRAM, *arguments]
    return subprocess.run(command, input=input, check=True, capture_output=True).stdout


def round_trip(original, *options):
    """Packs these bytes as the file "packed", and expects them to come back."""
    with open("in", "wb") as file:
        file.write(original)
    run("pack", "in", "packed", *options)
    assert run("unpack", "packed", "-") == original
