#!/bin/sh
# Tests the built program, $PROGRAM, with real files. It runs in an empty folder.
set -eu

mkdir -p w/incoming w/approved
echo 'P3 2 1 255  0 0 0  0 0 0' | tee w/approved/a.ppm > w/approved/b.ppm
echo 'P3 2 1 255  9 9 9  0 0 0' > w/incoming/a.ppm
echo 'P3 2 1 255  0 0 0  9 9 9' > w/incoming/b.ppm
mkfifo w/incoming/pipe.ppm
ln -s a.ppm w/incoming/link.ppm
"$PROGRAM" w
grep -q '^2 screens: 1 pixel changed' w/review/*.txt
grep -q "pipe.ppm: the screenshot can't be used" w/status.txt
grep -q "link.ppm: the screenshot can't be used" w/status.txt
