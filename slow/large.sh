#!/bin/sh
# Runs test/large.py, and has it drop every line of its longest conflicts. Then it times --all on
# surveys that are full of long conflicts, and has test/speed.py draw more tables. It takes some
# minutes.
set -e
cd "$(dirname "$0")/.."
stet build -o tmp/addsup
PROGRAM=tmp/addsup EVERY_LINE=1 test/large.py
PROGRAM=tmp/addsup LONG_CONFLICTS=1 test/large_all.py
PROGRAM=tmp/addsup TABLES=60 test/speed.py
