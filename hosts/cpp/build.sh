#!/bin/sh
set -eu
# Builds the library, and a C++ program from each source. Run it in the package's folder:
#
#   sh hosts/cpp/build.sh FOLDER SOURCE...

out=$1
shift

stet build --lib c racksplit.stet -o "$out"
cc -O2 -c "$out/racksplit_rt.c" -o "$out/racksplit_rt.o"
for source in "$@"; do
  c++ -std=c++20 -O2 -Wall -Wextra -Werror -I"$out" -Ihosts/cpp "$source" \
    "$out/racksplit_rt.o" "$out/libracksplit.a" -pthread -o "$out/$(basename "$source" .cpp)"
done
