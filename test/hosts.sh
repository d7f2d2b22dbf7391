#!/bin/sh
# Builds the package for C, and runs a small plugin against it.
set -eu

stet build --lib c resonators.stet -o dist/c
cc -O2 -Wall -iquote dist/c hosts/plugin.c dist/c/resonators_rt.c dist/c/libresonators.a \
  -pthread -lm -o dist/plugin
dist/plugin
