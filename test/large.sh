#!/bin/sh
# Packs a large detector's image, and the widest and tallest images that there can be.
set -eu

round_trip() {
  file=$1
  shift
  "$PROGRAM" pack "$file" packed "$@"
  "$PROGRAM" unpack packed - | cmp - "$file"
}

noise=$("$PROGRAM" sample large.npy --side 4096 2>&1 | tr -cd 0-9)
round_trip large.npy
[ "$(wc -c < packed)" -le $((noise + noise / 100)) ]
narrow=$(wc -c < packed)

# Gaps in rows 0, 64, 128 and so on leave fewer pixels, and mustn't hide the rings.
python3 -c '
import sys
file, row = bytearray(sys.stdin.buffer.read()), 4 * 4096
for y in range(0, 4096, 64):
    file[128 + y * row:128 + (y + 1) * row] = b"\xff" * row
sys.stdout.buffer.write(file)
' < large.npy > gaps.npy
round_trip gaps.npy
[ "$(wc -c < packed)" -lt "$narrow" ]

# The same counts in 64 bits.
python3 -c '
import array, sys
file = sys.stdin.buffer.read()
counts = array.array("q", array.array("i", file[128:]))
sys.stdout.buffer.write(file[:128].replace(b"<i4", b"<i8") + counts.tobytes())
' < large.npy > wide.npy
round_trip wide.npy
[ "$(wc -c < packed)" -le $((narrow + 16)) ]

# --type narrows them again. Their gaps of -1 fit no unsigned type, so then nothing is written.
tail -c +129 large.npy > pixels
"$PROGRAM" unpack packed - --type i32 | cmp - pixels
code=0
"$PROGRAM" unpack packed - --type u32 > out 2> err || code=$?
[ "$code" = 1 ]
[ ! -s out ]
grep -q "run from -1 to .* --type u32" err

head -c $((65535 * 40 * 4)) large.npy > raw
round_trip raw --width 65535 --height 40 --type i32
round_trip raw --width 40 --height 65535 --type u32be
round_trip raw --width 65535 --height 1 --type u8 --skip $((65535 * 159))
head -c $((128 + 65535 * 70 * 8)) wide.npy > raw
round_trip raw --width 65535 --height 70 --type i64 --skip 128

# This small file stands for more than unpack keeps in memory, so it's decoded twice.
unpacked=$("$PROGRAM" unpack "$(dirname "$0")/blank.rpk" - | cksum)
[ "$unpacked" = "$(head -c $((12000 * 12000 * 4)) /dev/zero | cksum)" ]
unpacked=$("$PROGRAM" unpack "$(dirname "$0")/blank.rpk" - --type u16 | cksum)
[ "$unpacked" = "$(head -c $((12000 * 12000 * 2)) /dev/zero | cksum)" ]
