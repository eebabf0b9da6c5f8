#!/bin/sh
set -eu
# Builds the library, and runs its C++ callers. It runs in the package's folder.

# Prints README.md's first block of code in that language.
readme_block() {
  awk -v fence='```'"$1" 'inside && /^```/ { exit } inside { print } $0 == fence { inside = 1 }' README.md
}

out=dist/hosts
mkdir -p $out
readme_block cpp > $out/example.cpp
sh hosts/cpp/build.sh $out hosts/cpp/*.cpp $out/example.cpp

$out/example > $out/example.txt
readme_block text | diff - $out/example.txt

$out/tests
$out/bench 50000 improve
$out/bench 1000000 "hashed, pins"

$out/planner > $out/planner.txt
diff - $out/planner.txt <<END
crossing weight 33 -> 1, moved size 40
move item 2 to rack 0
move item 3 to rack 1
excess 40 -> 0, shortfall 30 -> 0, crossing weight 1 -> 1, moved size 40
loads 40 0 40
move item 3 to rack 2
move item 4 to rack 2
move item 5 to rack 2
END
