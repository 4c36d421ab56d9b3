#!/bin/sh
# Checks that a survey which opens can also close. After `stet build`, it takes about 15 minutes.
cd "$(dirname "$0")/.." || exit
exec python3 -B test/support/huge_charts.py "${PROGRAM:-tmp/main}"
