#!/bin/sh
set -eu
# Builds the library, and runs its C++ callers. It runs in the package's folder.

stet build --lib c racksplit.stet -o dist/c
cc -O2 -c dist/c/racksplit_rt.c -o dist/racksplit_rt.o
for program in planner tests bench; do
  c++ -std=c++20 -O2 -Wall -Wextra -Werror -Idist/c "hosts/cpp/$program.cpp" \
    dist/racksplit_rt.o dist/c/libracksplit.a -pthread -o "dist/$program"
done

dist/tests
dist/bench 50000 improve
dist/bench 1000000 "hashed, pins"

dist/planner > dist/planner.txt
diff - dist/planner.txt <<END
crossing weight 33 -> 1, moved size 40
move item 2 to rack 0
move item 3 to rack 1
excess 40 -> 0, shortfall 30 -> 0, crossing weight 1 -> 1, moved size 40
loads 40 0 40
move item 3 to rack 2
move item 4 to rack 2
move item 5 to rack 2
END
