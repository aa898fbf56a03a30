#!/bin/sh
# Builds the library as firmware would link it, runs the C tests, and plays the toy.
set -eu

out=tmp/hosts
stet build --lib c --freestanding oware.stet -o $out
cc -O2 -ffreestanding -c $out/oware_rt.c -o $out/oware_rt.o
for program in test_oware toy; do
  cc -O2 -Wall -Wextra -Werror -iquote $out hosts/c/$program.c $out/oware_rt.o $out/liboware.a -o $out/$program
done

# The library calls nothing outside itself, so it can't use a heap.
ld -r $out/oware_rt.o --whole-archive $out/liboware.a -o $out/whole.o
nm -u $out/whole.o > $out/imports.txt
if grep . $out/imports.txt; then exit 1; fi

$out/test_oware

# A child who presses each button in turn gets to the end of a game, and loses it.
yes 123456 | head -n 2000 | $out/toy hardest 1 > $out/game.txt
grep -q '^You sow 1: 2 3 4 5$' $out/game.txt
tail -n 1 $out/game.txt | grep -q 'The toy wins\.$'

echo h | $out/toy easy 1 | grep -q '^Try [1-6]\.$'

# Another run carries on with the saved game, at that game's level.
save=$out/save.bin
rm -f $save
echo 3 | $out/toy hardest 7 $save > $out/first.txt
if grep -q 'damaged\|Carrying on' $out/first.txt; then exit 1; fi
cp $save $out/opening.bin
$out/toy beginner 1 $save < /dev/null > $out/second.txt
grep -q '^Carrying on at the hardest level\.$' $out/second.txt
grep -q '^toy  0    5  5  5  5  0  5$' $out/second.txt
grep -q '^you  0    4  4  0  5  5  5$' $out/second.txt
cmp $save $out/opening.bin

# If the power cut the write of the toy's reply, it makes that reply again, and the game goes on as
# it would have.
head -c 45 $out/opening.bin > $save
yes 123456 | head -n 2000 | $out/toy beginner 1 $save | sed -n '/^The toy sows/,$p' > $out/cut.txt
(echo 3; yes 123456 | head -n 2000) | $out/toy hardest 7 | sed -n '/^The toy sows/,$p' > $out/steady.txt
grep -q 'The toy wins\.$' $out/cut.txt
cmp $out/cut.txt $out/steady.txt

# A finished game gives way to a new one, and so does a damaged save, which is reported.
$out/toy easy 1 < /dev/null > $out/new.txt
$out/toy easy 1 $save < /dev/null | cmp - $out/new.txt
head -c 29 $out/opening.bin > $save
echo 1 | $out/toy easy 1 $save > $out/damaged.txt
grep -q '^The saved game was damaged' $out/damaged.txt
$out/toy medium 1 $save < /dev/null | grep -q '^Carrying on at the easy level\.$'

# The child stops a game that an older library saved. That's saved too, so the next run starts a new
# game, where it's too early to stop.
printf '\0\1\2\0\7\0\0\0\0\5\1\0\1\3\0\1\0\0\0\1\24\20\24\377\377\207\364\337\301\0' > $save
echo s | $out/toy easy 1 $save > $out/stopped.txt
test "$(grep ' kept from ' $out/stopped.txt | tr -d '\n')" = \
  '  1 kept from f  1 kept from b  3 kept from 6  1 kept from 5  1 kept from 3  5 kept from 2'
grep -q '^you 30    0  0  0  0  0  0$' $out/stopped.txt
grep -q '^toy 18    0  0  0  0  0  0$' $out/stopped.txt
tail -n 1 $out/stopped.txt | grep -q '^You both agreed to stop\. You win!$'
echo s1 | $out/toy easy 1 $save > $out/early.txt
if grep -q 'damaged\|Carrying on' $out/early.txt; then exit 1; fi
grep -A 1 "^It's too early to stop" $out/early.txt | grep -q '^You sow 1: 2 3 4 5$'

# A toy that has seen a win says that the game goes on, and it does.
echo 14553031244053540425414302412301234s5 | tr 0-5 1-6 | $out/toy easy 17770 > $out/play_on.txt
grep -A 1 '^The toy wants to play this one out\.$' $out/play_on.txt | grep -q '^You sow 6:'
tail -n 1 $out/play_on.txt | grep -q 'The toy wins\.$'

if $out/toy easy 1 $out/no/such/folder < /dev/null 2> $out/error.txt; then exit 1; fi
grep -q "^Can't open the save file" $out/error.txt

# The toy stops with an error before it shows a board, and leaves the file as it was.
expect_not_a_save() {
  cp $save $out/before.bin
  status=0
  echo 1 | $out/toy easy 7 $save > $out/shown.txt 2> $out/error.txt || status=$?
  cmp $save $out/before.bin
  test $status = 1
  test ! -s $out/shown.txt
  grep -q "isn't a save file" $out/error.txt
}

# A file of more than 60 bytes isn't a save, but one of 60 could be a damaged one.
seq 100 > $save
expect_not_a_save
head -c 61 /dev/zero | tr '\0' x > $save
expect_not_a_save
head -c 60 /dev/zero | tr '\0' x > $save
echo 1 | $out/toy easy 7 $save > $out/damaged.txt
grep -q '^The saved game was damaged' $out/damaged.txt
$out/toy medium 1 $save < /dev/null | grep -q '^Carrying on at the easy level\.$'

# That holds whatever the bytes are, even if they start with erased memory or a good save.
cat $out/opening.bin $out/toy > $out/long.bin
for source in /dev/zero $out/long.bin $out/toy; do
  for size in 61 62 90 120 256 4096 4097; do
    head -c $size $source > $save
    expect_not_a_save
  done
done

# It also holds for a file that grows once the toy has shown its first board.
rm -f $out/lights
mkfifo $out/lights
: > $save
status=0
{ read -r line; seq 100 > $save; echo 1; exec cat > /dev/null; } < $out/lights \
  | $out/toy easy 7 $save > $out/lights 2> $out/error.txt || status=$?
seq 100 | cmp - $save
test $status = 1
grep -q "isn't a save file" $out/error.txt

# Any shorter file is saved to, and never gets too long for the next run.
for source in /dev/zero $out/long.bin $out/toy; do
  for size in $(seq 0 60); do
    head -c $size $source > $save
    echo 1 | $out/toy hardest 7 $save > /dev/null
    $out/toy easy 1 $save < /dev/null | grep -q '^Carrying on at the hardest level\.$'
  done
done

# The hint is to stop when that wins, and it leaves the stopping to the child.
echo 300134022041431405402310135024535013021400510421432340hs | tr 0-5 1-6 \
  | $out/toy hardest 29 > $out/hint.txt
test "$(grep '^Try ' $out/hint.txt)" = 'Try s.'
grep -A 1 '^Try s\.$' $out/hint.txt | grep -q '^The toy agrees to stop\.$'
grep -q '^you 25    0  0  0  0  0  0$' $out/hint.txt
tail -n 1 $out/hint.txt | grep -q '^You both agreed to stop\. You win!$'

count_warnings() { grep -c "^The game can't be saved" $1 || true; }

# The null device takes every write and keeps nothing. The toy says so once, and plays on.
echo 42 | $out/toy easy 7 /dev/null > $out/unsaved.txt
test $(count_warnings $out/unsaved.txt) = 1
test "$(sed -n 's/^The toy sows \(.\):.*/\1/p' $out/unsaved.txt | tr -d '\n')" = ae
rm $save
echo 42 | $out/toy easy 7 $save > $out/saved.txt
grep -v "^The game can't be saved" $out/unsaved.txt | cmp - $out/saved.txt

# A move and its reply write each slot once. Whichever byte is stuck, the toy warns just if that
# spoils a record, and plays as it would have.
cc -O2 -Wall -Wextra -Werror -iquote $out -Wl,--wrap=fwrite hosts/c/toy.c hosts/c/worn_memory.c \
  $out/oware_rt.o $out/liboware.a -o $out/worn_toy
rm -f $out/sound.bin
echo 4 | $out/toy easy 7 $out/sound.bin > $out/saved.txt
for at in $(seq 0 59); do
  for value in 0 255; do
    rm $save
    echo 4 | STUCK_AT=$at STUCK_VALUE=$value $out/worn_toy easy 7 $save > $out/worn.txt
    test $(count_warnings $out/worn.txt) = $(($(od -An -tu1 -j$at -N1 $out/sound.bin) != value))
    grep -v "^The game can't be saved" $out/worn.txt | cmp - $out/saved.txt
  done
done

# Bad arguments get the usage line, and nothing else.
rm $save
for arguments in hard 'easy 7x' "easy 7 $save extra"; do
  status=0
  $out/toy $arguments < /dev/null > $out/shown.txt 2> $out/error.txt || status=$?
  test $status = 2
  grep -q '^usage: toy ' $out/error.txt
  test ! -s $out/shown.txt
  test ! -e $save
done

# A refused move gets its reason, and a character that isn't a button gets nothing.
echo 3307x1 | $out/toy easy 7 > $out/shown.txt
test "$(grep '^[A-Z]' $out/shown.txt | cut -d: -f1 | tr '\n' /)" = \
  'You sow 3/The toy sows a/That pit is empty./You sow 1/The toy sows d/'
echo 61424141 | $out/toy beginner 33 > $out/shown.txt
tail -n 1 $out/shown.txt | grep -q '^The toy has no seeds, so you have to give it some\.$'

# The last move shows what's captured, and then what's kept.
echo 56344126434656 | $out/toy beginner 54 > $out/shown.txt
test "$(grep ' from ' $out/shown.txt | tail -n 5 | tr -d '\n')" = \
  '  3 captured from a  1 kept from e  2 kept from d  1 kept from c  2 kept from b'
grep -q '^you 24    0  0  0  0  0  0$' $out/shown.txt
grep -q '^toy 24    0  0  0  0  0  0$' $out/shown.txt
tail -n 1 $out/shown.txt | grep -q "^An empty row can't be fed\. It's a draw\.$"

# A write that the system refuses stops the toy before it shows the move.
echo 3 | $out/toy easy 7 $save > /dev/null
cp $save $out/before.bin
status=0
said=$(trap '' XFSZ; ulimit -f 0; echo 1 | $out/toy easy 7 $save 2>&1) || status=$?
test $status = 1
test "$(echo "$said" | sed '$d')" = "$($out/toy easy 7 $save < /dev/null)"
echo "$said" | tail -n 1 | grep -q "^Can't write the save file"
cmp $save $out/before.bin
