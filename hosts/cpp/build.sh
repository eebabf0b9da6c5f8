#!/bin/sh
set -eu
# Builds the library for testing, and the named C++ programs beside it. Run it in the package's folder:
#
#   sh hosts/cpp/build.sh FOLDER PROGRAM...

out=$1
shift

stet build --lib c racksplit.stet -o "$out"
cc -O2 -c "$out/racksplit_rt.c" -o "$out/racksplit_rt.o"
for program in "$@"; do
  c++ -std=c++20 -O2 -Wall -Wextra -Werror -I"$out" "hosts/cpp/$program.cpp" \
    "$out/racksplit_rt.o" "$out/libracksplit.a" -pthread -o "$out/$program"
done
