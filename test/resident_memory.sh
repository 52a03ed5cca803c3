#!/bin/sh
# Checks that a new heap already has all of its memory. It takes an optimized build, since that's
# where a write of zeros to fresh pages could be left out.
set -e
stet build test/programs/resident_memory.stet -o tmp/resident_memory
tmp/resident_memory
