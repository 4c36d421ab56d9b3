#!/bin/sh
# Loads the largest sheets with the longest names, which come to 150 MB. Run `stet build` first.
cd "$(dirname "$0")/.." || exit
exec python3 -B test/support/large_sheets.py "${PROGRAM:-tmp/main}" 𠮷
