#!/bin/sh
# Runs the largest maps through each command of the built program, $PROGRAM.
set -eu

# Prints this many links among 64 villages. The first 126 are two spanning trees.
make_map() {
  awk -v links="$1" 'BEGIN {
    for (i = 0; i < links; i++) {
      step = 1 + 6 * int(i / 63)
      printf "Village %d - Village %d\n", (i % 63 * step) % 64, ((i % 63 + 1) * step) % 64
    }
  }'
}

# Runs a command, which has to be quick, and checks that it prints some text.
expect_output() {
  expected=$1
  shift
  timeout 10 "$PROGRAM" "$@" > out
  grep -qF -- "$expected" out || { echo "$*: expected '$expected', but got:"; tail out; exit 1; }
}

make_map 256 > full
make_map 126 > tight
make_map 125 > short
make_map 63 > chain

expect_output '64 villages, 256 links' check full
expect_output 'If the cutter moves first, the securer wins.' check tight
expect_output 'If the cutter moves first, the cutter wins.' check short
expect_output 'With 63 new links' suggest chain
expect_output ' 256' show full

expect_output 'securer wins.' watch full
expect_output 'securer wins.' watch tight
expect_output 'cutter wins.' watch short
expect_output 'securer wins.' watch short --first securer

# A player who tries each link in turn can't beat two trees.
seq 256 > moves
expect_output 'The computer wins.' play full --as cutter < moves
expect_output 'The computer wins.' play tight --as cutter < moves

# With every link doubled, the spare takes over.
cat tight tight > doubled
expect_output "It's the spare for the link that was just cut." watch doubled
expect_output 'The computer secures link 127 ' play doubled --as cutter < moves
expect_output 'The computer wins.' play doubled --as cutter < moves

# The suggested links, pasted into the map, change the winner.
"$PROGRAM" suggest chain | grep ' - ' > added
cat chain added > mended
expect_output 'If the cutter moves first, the securer wins.' check mended

# The largest plan has to take under a second, even with names that are slow to compare. Most of
# the map's links and of the routes are no help, and the planned map is full.
awk 'BEGIN {
  name = "Άγιος Νικόλαος Χαλκιδικής"
  for (i = 0; i < 64; i++) printf "%s %d -\n", name, i > "sparse"
  for (i = 0; i < 132; i++) printf "%s 0 - %s 1\n", name, name > "sparse"
  for (i = 0; i < 5000; i++) {
    from = i < 4874 ? 62 : i % 63
    printf "%s %d - %s %d: %d\n", name, from, name, from + 1, 999995000 + i > "routes"
  }
}'
timeout 1 "$PROGRAM" plan sparse routes --map > planned
expect_output '64 villages, 256 links' check planned
expect_output 'If the cutter moves first, the securer wins.' check planned
expect_output 'Build 124 routes' plan sparse routes
expect_output 'Build 9 routes' plan sparse routes --budget 9000000000

# Every link of the longest chain is doubled, and each gets its warning.
sed 's/$/: 1/' chain > again
expect_output 'Build 63 routes' plan chain again 2> warnings
[ "$(grep -c 'already has a link' warnings)" = 63 ]
