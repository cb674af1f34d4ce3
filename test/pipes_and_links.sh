#!/bin/sh
# Runs the built program, $PROGRAM, through real pipes and links.
set -eu

{ printf 'P5 40 25 255\n'; seq 1000 | head -c 1000; } > in.pgm
cat in.pgm | "$PROGRAM" pack - - | "$PROGRAM" unpack - - | cmp - in.pgm

ln -s in.pgm link
code=0
"$PROGRAM" pack in.pgm link 2> err || code=$?
[ "$code" = 2 ]
grep -q 'the output would replace the input' err
