#!/bin/sh
set -eu
# Runs the benchmark's drains and new racks, which check every rule. It runs in the package's folder.

out=dist/rebalance
stet build --lib c racksplit.stet -o $out
cc -O2 -c $out/racksplit_rt.c -o $out/racksplit_rt.o
c++ -std=c++20 -O2 -I$out hosts/cpp/bench.cpp $out/racksplit_rt.o $out/libracksplit.a -pthread \
  -o $out/bench

$out/bench 50000 rebalance
$out/bench 1000000 "retired, small budget"
