#!/bin/sh
# Runs test/large.py, and has it drop every line of its longest conflicts. It takes a few minutes.
set -e
cd "$(dirname "$0")/.."
stet build -o tmp/addsup
PROGRAM=tmp/addsup EVERY_LINE=1 test/large.py
