#!/bin/sh
# Tests the built program, $PROGRAM, with real files and events. It runs in an empty folder.
set -eu

# wait_for TEST...: waits up to twenty seconds for the test to pass.
wait_for() {
  for _ in $(seq 200); do
    if "$@"; then return; fi
    sleep 0.1
  done
  echo "still not true: $*"
  cat w/status.txt
  exit 1
}

status_has() { grep -qsF -- "$1" w/status.txt; }
picture() { echo "P3 2 1 255  $1 $1 $1  $2 $2 $2"; }

"$PROGRAM" w &
watcher=$!
trap 'kill $watcher 2> /dev/null || true' EXIT
wait_for status_has '0 changed'
if "$PROGRAM" w --once; then echo "a second copy started"; exit 1; fi

# Two screens share a patch. One has a name that's partly Urdu, and partly not UTF-8.
odd=$(printf 'ur/ہوم \377.ppm')
mkdir w/incoming/ur w/approved/ur
picture 0 0 | tee w/approved/a.ppm > "w/approved/$odd"
picture 9 0 > w/incoming/a.ppm
picture 0 9 > "w/incoming/$odd"
wait_for status_has '2 screens: 1 pixel changed'
summary=$(basename w/review/*)

# A newer screenshot arrives before the summary is accepted, and isn't approved with it.
picture 9 5 > w/incoming/a.ppm
wait_for test -e "w/outdated/$summary"
mv "w/outdated/$summary" w/accepted/
wait_for status_has '1 changed in 1 group, 1 as approved'
picture 9 0 | cmp - w/approved/a.ppm
picture 0 9 | cmp - "w/approved/$odd"

# Replacing the approved image redoes the comparison.
cp w/incoming/a.ppm w/approved/a.ppm
wait_for status_has '0 changed in 0 groups, 2 as approved'

# A file that's still open isn't finished, however whole it looks.
exec 3> w/incoming/open.ppm
picture 1 1 >&3
wait_for status_has 'Still being written'
test -z "$(ls w/review)"
exec 3>&-
wait_for status_has 'a new 2x1 image'

mkfifo w/incoming/pipe.ppm
ln -s a.ppm w/incoming/link.ppm
ln -s ur w/incoming/latest
wait_for status_has "latest: it's a symbolic link, which isn't followed"
wait_for status_has "pipe.ppm: the screenshot can't be used"
wait_for status_has "link.ppm: the screenshot can't be used"

mkfifo w/accepted/pipe
wait_for status_has "pipe: it isn't a regular file"

# The system's queue of events overflows while the watcher is stopped. The new screenshot has the
# old one's size, time and inode, so only the time that Linux gave the change shows it.
kill -STOP $watcher
seq "$(cat /proc/sys/fs/inotify/max_queued_events)" | head -n 100000 | (cd w/incoming && xargs touch)
touch -r w/incoming/a.ppm time
picture 7 7 > w/incoming/a.ppm
touch -r time w/incoming/a.ppm
kill -CONT $watcher
wait_for status_has '2 pixels changed'

# It stops if its folder is taken away.
mv w gone
status=0
wait $watcher || status=$?
test $status = 1

# A screenshot that's open keeps its summary from one run to the next.
mkdir -p w/incoming
picture 1 1 > w/incoming/small.ppm
"$PROGRAM" w --once
cp w/status.txt status
exec 3> w/incoming/small.ppm
"$PROGRAM" w --once
cmp status w/status.txt
exec 3>&-

# A file that's far too large to read holds up nothing else. It takes no room on the disk.
truncate -s 1T w/incoming/huge.ppm
picture 1 1 > w/incoming/small.ppm
"$PROGRAM" w --once
status_has '1 changed'
status_has "huge.ppm: the screenshot can't be used: it's too large"
mv w/incoming/huge.ppm w/approved/small.ppm
"$PROGRAM" w --once
status_has "small.ppm: the approved image can't be used: it's too large"
mv w/approved/small.ppm w/accepted/huge
"$PROGRAM" w --once
test -e w/refused/huge
