#!/bin/sh
# Times a page for a class that has used up every retry, which makes two million attempts, and for
# more drawn crowds than the gate has time for.
# Run it from the project's top, after `stet build`.
set -e
data=$(mktemp -d)
trap 'rm -rf "$data"' EXIT
export PROGRAM=tmp/main PORT="${PORT:-8099}"
export URL="http://127.0.0.1:$PORT"
TRIES=100 DATA=$data/class kit/bin/with-database test/class_page.py
CROWDS=30 DATA=$data/crowds kit/bin/with-database test/crowd_pages.py
