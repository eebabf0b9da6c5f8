#!/bin/sh
set -eu
# Runs the benchmark's drains and new racks, which check every rule. It runs in the package's folder.

# The scripts may run side by side, so each builds in a folder of its own.
out=dist/rebalance
sh hosts/cpp/build.sh $out hosts/cpp/bench.cpp

$out/bench 50000 rebalance
$out/bench 1000000 "retired, small budget"
