#!/bin/sh
# Runs the benchmark's whole load, and holds it to figures that tuning must leave alone.
set -eu

stet build bench/load.stet -o tmp/load
tmp/load > tmp/load.txt
diff - tmp/load.txt <<END
5059 resonators, and a mean error of -19.7721 dB
4800 strikes, with an energy of 11267.9
END
