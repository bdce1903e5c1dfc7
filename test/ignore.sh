#!/bin/sh
# Edits ignore.txt under the built program, $PROGRAM, with real files and events.
set -eu

# wait_for TEXT: waits up to twenty seconds for status.txt to have it.
wait_for() {
  for _ in $(seq 200); do
    if grep -qsF -- "$1" w/status.txt; then return; fi
    sleep 0.1
  done
  echo "still missing: $1"
  cat w/status.txt
  exit 1
}

mkdir -p w/incoming w/approved
echo 'P3 2 1 255  0 0 0  0 0 0' > w/approved/h.ppm
echo 'P3 2 1 255  1 1 1  0 0 0' > w/incoming/h.ppm
printf '0 0 1 1 *\r\n' > w/clock

"$PROGRAM" w &
watcher=$!
trap 'kill $watcher 2> /dev/null || true' EXIT
wait_for '1 changed'

for make in 'ln -s clock' mkfifo mkdir 'truncate -s 1T'; do
  cp w/clock w/ignore.txt
  wait_for '1 as approved'
  rm w/ignore.txt
  $make w/ignore.txt
  wait_for "it can't be read, so nothing is ignored"
  wait_for '1 changed'
  rm -r w/ignore.txt
done

cp w/clock w/ignore.txt
wait_for '1 as approved'
rm w/ignore.txt
wait_for '1 changed'
mv w/clock w/ignore.txt
wait_for '1 as approved'

# While it's open, a screen that arrives is compared by the last reading.
exec 3> w/ignore.txt
touch w/ignore.txt
sleep 1
cp w/approved/h.ppm w/approved/g.ppm
cp w/incoming/h.ppm w/incoming/g.ppm
wait_for '2 as approved'
exec 3>&-
wait_for '2 changed in 1 group'
