#!/bin/sh
# Runs a whole survey of a large organization through the built server.
cd "$(dirname "$0")" || exit
exec python3 -B support/large.py "$PROGRAM"
