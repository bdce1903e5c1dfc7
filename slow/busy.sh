#!/bin/sh
# Runs test/busy.py with 600 screens, and holds acceptances and new screenshots to two seconds.
# Usage: slow/busy.sh PROGRAM
set -eu

PROGRAM=$(realpath "$1")
export PROGRAM
script=$(realpath "$(dirname "$0")/../test/busy.py")
folder=$(mktemp -d)
trap 'rm -rf "$folder"' EXIT
cd "$folder"
"$script" --full
