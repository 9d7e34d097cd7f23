#!/bin/sh
# Draws the 21,000 overloaded pipelines that README.md counts, where the gate has time for 630. It
# takes about three minutes.
set -e
cd "$(dirname "$0")/.."
stet build test/blame.stet -o tmp/blame
tmp/blame 200
