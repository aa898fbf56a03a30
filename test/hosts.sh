#!/bin/sh
# Builds the library as firmware would link it, runs the C tests, and plays the toy.
set -eu

out=tmp/hosts
stet build --lib c --freestanding oware.stet -o $out
cc -O2 -ffreestanding -c $out/oware_rt.c -o $out/oware_rt.o
for program in test_oware toy; do
  cc -O2 -Wall -Wextra -Werror -iquote $out hosts/c/$program.c $out/oware_rt.o $out/liboware.a -o $out/$program
done

# The library calls nothing outside itself, so it can't use a heap.
ld -r $out/oware_rt.o --whole-archive $out/liboware.a -o $out/whole.o
nm -u $out/whole.o > $out/imports.txt
if grep . $out/imports.txt; then exit 1; fi

$out/test_oware

# A child who presses each button in turn gets to the end of a game, and loses it.
yes 123456 | head -n 2000 | $out/toy hardest 1 > $out/game.txt
grep -q '^You sow 1: 2 3 4 5$' $out/game.txt
tail -n 1 $out/game.txt | grep -q 'The toy wins\.$'

echo h | $out/toy easy 1 | grep -q '^Try [1-6]\.$'
