#!/bin/sh
# Stet's tests run vector code a lane at a time. Only a built program runs the real instructions.
set -eu

stet build trials/main.stet -o tmp/full_blocks
tmp/full_blocks
