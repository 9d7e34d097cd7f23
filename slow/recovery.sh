#!/bin/sh
# Draws 7,000 pipelines at 90% load, where the gate has time for 1,050, and as many again at 92%,
# which shows that there's a margin. Each runs as plain and as borrowing, in about 7 minutes in all.
set -e
cd "$(dirname "$0")/.."
for name in recovery recovery_borrowing; do
  stet build test/$name.stet -o tmp/$name
  tmp/$name 1000 90
  tmp/$name 1000 92
done
