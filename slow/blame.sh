#!/bin/sh
# Draws the 21,000 overloaded pipelines that README.md counts, where the gate has time for 630, and
# its 20,000 with keyframes. Each runs as plain and as borrowing, which takes about 15 minutes.
set -e
cd "$(dirname "$0")/.."
stet build test/blame.stet -o tmp/blame
tmp/blame 200
stet build test/keyframes.stet -o tmp/keyframes
tmp/keyframes 20000
