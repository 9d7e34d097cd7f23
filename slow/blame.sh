#!/bin/sh
# Draws the 21,000 overloaded pipelines that README.md counts, where the gate has time for 630, and
# its 60,000 with keyframes, each as plain and as borrowing. Then it draws 40,000 with minimums. It
# all takes about half an hour.
set -e
cd "$(dirname "$0")/.."
for name in blame blame_borrowing; do
  stet build test/$name.stet -o tmp/$name
  tmp/$name 200
done
stet build test/keyframes.stet -o tmp/keyframes
tmp/keyframes 20000
stet build test/spare.stet -o tmp/spare
tmp/spare 40000
