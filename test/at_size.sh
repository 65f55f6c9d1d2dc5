#!/bin/sh
# Runs a league of 1,000 players and a long track through an optimized build.
set -e

stet build bench/main.stet -o tmp/bench
tmp/bench 1000
