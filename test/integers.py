#!/usr/bin/env python3
# Checks that decoding is all in integers: no module that src/unpacker.stet imports, however
# indirectly, may name a float, write one, or import a library that could hand it one.
import pathlib
import re

SOURCES = pathlib.Path(__file__).resolve().parent.parent / "src"
LIBRARIES = {"crc", "cursor", "leb128", "parallel"}
FLOAT = re.compile(r"f32|f64|float|(?<![\w.])\d[\d_]*(\.\d|e[-+]?\d)", re.IGNORECASE)

# A string is matched too, so that a // inside one doesn't hide the rest of its line.
STRING_OR_COMMENT = re.compile(r'("(?:\\.|[^"\\\n])*"|`[^`]*`)|//.*')


def code_of(text):
    return STRING_OR_COMMENT.sub(lambda match: match[1] or "", text)


for bad in ["F64(n)", "x: F32", "y = 0.5", "y = 1e9", "s.to_float()", 'f("//", 2.0)']:
    assert FLOAT.search(code_of(bad)), bad
for good in ["0..16", "pair.0.1", "0x1e5", "n // 4.4 floats"]:
    assert not FLOAT.search(code_of(good)), good

waiting, seen = [SOURCES / "unpacker.stet"], set()
while waiting:
    path = waiting.pop().resolve()
    if path in seen:
        continue
    seen.add(path)
    code = code_of(path.read_text())
    for number, line in enumerate(code.splitlines(), 1):
        assert not FLOAT.search(line), f"{path.name}:{number} uses a float: {line.strip()}"
    for name in re.findall(r"\bimport\s+(\S+)", code):
        if name.startswith("."):
            waiting.append(path.parent / f"{name}.stet")
        else:
            assert name in LIBRARIES, f"{path.name} imports {name}. If it has no floats, list it."
    for names in re.findall(r"^part (?!of )(.*)", code, re.MULTILINE):
        waiting += [path.parent / f"{name.strip()}.stet" for name in names.split(",")]

assert {"geometry", "noise", "range_coder"} <= {path.stem for path in seen}
