#!/bin/sh
# Runs test/largest.py with a class that has used up every retry, which makes two million attempts,
# and with more drawn crowds than the gate has time for.
# Run it from the project's top, after `stet build`.
set -e
data=$(mktemp -d)
trap 'rm -rf "$data"' EXIT
port=${PORT:-8099}
TRIES=100 CROWDS=30 DATA=$data PROGRAM=tmp/main PORT=$port URL=http://127.0.0.1:$port \
  kit/bin/with-database test/largest.py
