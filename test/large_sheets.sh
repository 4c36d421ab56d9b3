#!/bin/sh
# Previews and applies sheets of 10,000 people and 10,000 teams through the built server.
cd "$(dirname "$0")" || exit
exec python3 -B support/large_sheets.py "$PROGRAM"
