#!/bin/sh
# Runs the benchmark's whole load, and holds it to figures that tuning must leave alone.
set -eu

stet build bench/load.stet -o tmp/load
tmp/load > tmp/load.txt
diff - tmp/load.txt <<END
4537 resonators, and a mean error of -20.2003 dB
4800 strikes, with an energy of 11026.9
END
