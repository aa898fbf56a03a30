#!/bin/sh
# Builds the library as firmware would link it, runs the C tests, and plays the toy.
#
# Each function whose name starts with check_ runs by itself, in an empty folder, and fails at its
# first command that does. To run only some, give their names as arguments.
set -eu

project=$PWD
out=$project/tmp/hosts
PATH=$out:$PATH

# ---- Helpers ----

build() {
  stet build --lib c --freestanding oware.stet -o tmp/hosts
  cc -O2 -ffreestanding -c "$out/oware_rt.c" -o "$out/oware_rt.o"
  compile test_oware hosts/c/test_oware.c
  compile toy hosts/c/toy.c
  compile worn_toy -Wl,--wrap=fwrite hosts/c/toy.c hosts/c/worn_memory.c
}

compile() {
  program=$1
  shift
  cc -O2 -Wall -Wextra -Werror -iquote "$out" "$@" "$out/oware_rt.o" "$out/liboware.a" -o "$out/$program"
}

# A child who does this gets to the end of any game.
press_each_button_in_turn() { yes 123456 | head -n 2000; }

# Saves a game on hardest to the file $1, with the child's 3 in one slot and the reply in the other.
save_opening() { echo 3 | toy hardest 7 "$1"; }

# Makes three long files: one of erased memory, one that starts with a good save, and a program.
make_long_files() {
  head -c 5000 /dev/zero > erased.long
  save_opening opening.sav > /dev/null
  cat opening.sav "$out/toy" > saved.long
  cp "$out/toy" program.long
}

# Takes the exit code that's expected, and then the toy's arguments. Its errors go to error.txt.
expect_toy_fails() {
  expected=$1
  shift
  status=0
  toy "$@" 2> error.txt || status=$?
  test $status = "$expected"
}

# The toy's output in the file $1 is of a new game, with nothing said about the save file.
expect_quiet_start() { test -z "$(grep 'damaged\|Carrying on' "$1")"; }

expect_saved_level() { toy medium 1 game.sav < /dev/null | grep -q "^Carrying on at the $1 level\.\$"; }

# The toy reports game.sav, and saves a new game over it.
expect_damaged_save() {
  echo 1 | toy easy "$1" game.sav > shown.txt
  grep -q '^The saved game was damaged' shown.txt
  expect_saved_level easy
}

# The toy stops with an error before it shows a board, and leaves game.sav as it was.
expect_not_a_save() {
  cp game.sav before.sav
  echo 1 | expect_toy_fails 1 easy 7 game.sav > shown.txt
  cmp game.sav before.sav
  test ! -s shown.txt
  grep -q "isn't a save file" error.txt
}

count_warnings() { grep -c "^The game can't be saved" "$1" || true; }

without_warnings() { grep -v "^The game can't be saved" "$1"; }

# ---- The library ----

# It calls nothing outside itself.
check_library_needs_no_heap() {
  ld -r "$out/oware_rt.o" --whole-archive "$out/liboware.a" -o whole.o
  nm -u whole.o > imports.txt
  test -z "$(cat imports.txt)"
}

check_c_interface() { test_oware; }

# ---- README.md's examples ----

# Takes a language and a number, and prints that one of README.md's blocks in that language.
readme_block() {
  awk -v start="\`\`\`$1" -v wanted="$2" \
    '/^```/ { is_inside = $0 == start && ++count == wanted; next } is_inside' "$project/README.md"
}

check_readme_game() {
  mkdir out
  ln -s "$out/toy" out/toy
  readme_block sh 1 | tail -n 1 | sh > shown.txt
  test -s shown.txt
  readme_block text 1 | cmp - shown.txt
}

check_readme_firmware() {
  readme_block c 1 > example.c
  compile example example.c
  example > shown.txt
  readme_block text 2 | cmp - shown.txt
}

# ---- Playing ----

check_bad_arguments_only_get_the_usage_line() {
  for arguments in hard 'easy 7x' 'easy 7 game.sav extra'; do
    expect_toy_fails 2 $arguments < /dev/null > shown.txt
    grep -q '^usage: toy ' error.txt
    test ! -s shown.txt
    test ! -e game.sav
  done
}

check_whole_game() {
  press_each_button_in_turn | toy hardest 1 > shown.txt
  grep -q '^You sow 1: 2 3 4 5$' shown.txt
  tail -n 1 shown.txt | grep -q 'The toy wins\.$'
}

# A character that isn't a button gets nothing.
check_refused_move_gets_its_reason() {
  echo 3307x1 | toy easy 7 > shown.txt
  test "$(grep '^[A-Z]' shown.txt | cut -d: -f1 | tr '\n' /)" = \
    'You sow 3/The toy sows a/That pit is empty./You sow 1/The toy sows d/'
  echo 61424141 | toy beginner 33 > shown.txt
  tail -n 1 shown.txt | grep -q '^The toy has no seeds, so you have to give it some\.$'
}

check_last_move_shows_captured_then_kept() {
  echo 56344126434656 | toy beginner 54 > shown.txt
  test "$(grep ' from ' shown.txt | tail -n 5 | tr -d '\n')" = \
    '  3 captured from a  1 kept from e  2 kept from d  1 kept from c  2 kept from b'
  grep -q '^you 24    0  0  0  0  0  0$' shown.txt
  grep -q '^toy 24    0  0  0  0  0  0$' shown.txt
  tail -n 1 shown.txt | grep -q "^An empty row can't be fed\. It's a draw\.$"
}

# ---- Hints and stopping ----

check_hint_names_a_pit() { echo h | toy easy 1 | grep -q '^Try [1-6]\.$'; }

# It leaves the stopping to the child.
check_hint_is_to_stop_when_that_wins() {
  echo 300134022041431405402310135024535013021400510421432340hs | tr 0-5 1-6 | toy hardest 29 > shown.txt
  test "$(grep '^Try ' shown.txt)" = 'Try s.'
  grep -A 1 '^Try s\.$' shown.txt | grep -q '^The toy agrees to stop\.$'
  grep -q '^you 25    0  0  0  0  0  0$' shown.txt
  tail -n 1 shown.txt | grep -q '^You both agreed to stop\. You win!$'
}

# The child stops a game that an older library saved. That's saved too, so the next run starts a new
# game, where it's too early to stop.
check_stop_is_shown_and_saved() {
  printf '\0\1\2\0\7\0\0\0\0\5\1\0\1\3\0\1\0\0\0\1\24\20\24\377\377\207\364\337\301\0' > game.sav
  echo s | toy easy 1 game.sav > stopped.txt
  test "$(grep ' kept from ' stopped.txt | tr -d '\n')" = \
    '  1 kept from f  1 kept from b  3 kept from 6  1 kept from 5  1 kept from 3  5 kept from 2'
  grep -q '^you 30    0  0  0  0  0  0$' stopped.txt
  grep -q '^toy 18    0  0  0  0  0  0$' stopped.txt
  tail -n 1 stopped.txt | grep -q '^You both agreed to stop\. You win!$'

  echo s1 | toy easy 1 game.sav > early.txt
  expect_quiet_start early.txt
  grep -A 1 "^It's too early to stop" early.txt | grep -q '^You sow 1: 2 3 4 5$'
}

check_toy_that_has_seen_a_win_plays_on() {
  echo 14553031244053540425414302412301234s5 | tr 0-5 1-6 | toy easy 17770 > shown.txt
  grep -A 1 '^The toy wants to play this one out\.$' shown.txt | grep -q '^You sow 6:'
  tail -n 1 shown.txt | grep -q 'The toy wins\.$'
}

# ---- Saving and resuming ----

check_next_run_carries_on_at_the_saved_level() {
  save_opening game.sav > first.txt
  expect_quiet_start first.txt
  cp game.sav before.sav
  toy beginner 1 game.sav < /dev/null > second.txt
  grep -q '^Carrying on at the hardest level\.$' second.txt
  grep -q '^toy  0    5  5  5  5  0  5$' second.txt
  grep -q '^you  0    4  4  0  5  5  5$' second.txt
  cmp game.sav before.sav
}

# If the power cut the write of the toy's reply, it makes that reply again, and the game goes on as
# it would have. Once it's finished, it gives way to a new one.
check_cut_game_is_played_out_and_then_replaced() {
  save_opening opening.sav > /dev/null
  head -c 45 opening.sav > game.sav
  press_each_button_in_turn | toy beginner 1 game.sav | sed -n '/^The toy sows/,$p' > cut.txt
  (echo 3; press_each_button_in_turn) | toy hardest 7 | sed -n '/^The toy sows/,$p' > steady.txt
  grep -q 'The toy wins\.$' cut.txt
  cmp cut.txt steady.txt

  toy easy 1 < /dev/null > new.txt
  toy easy 1 game.sav < /dev/null | cmp - new.txt
}

check_damaged_save_is_reported_and_replaced() {
  save_opening opening.sav > /dev/null
  head -c 29 opening.sav > game.sav
  expect_damaged_save 1
}

# ---- Files that aren't saves ----

check_file_of_60_bytes_could_be_a_save_but_not_one_of_61() {
  seq 100 > game.sav
  expect_not_a_save
  head -c 61 /dev/zero | tr '\0' x > game.sav
  expect_not_a_save
  head -c 60 /dev/zero | tr '\0' x > game.sav
  expect_damaged_save 7
}

check_long_file_is_refused_whatever_it_holds() {
  make_long_files
  for source in *.long; do
    for size in 61 62 90 120 256 4096 4097; do
      head -c $size $source > game.sav
      expect_not_a_save
    done
  done
}

# The file grows once the toy has shown its first board.
check_file_that_grows_is_refused() {
  mkfifo lights
  : > game.sav
  { read -r line; seq 100 > game.sav; echo 1; exec cat > /dev/null; } < lights \
    | expect_toy_fails 1 easy 7 game.sav > lights
  seq 100 | cmp - game.sav
  grep -q "isn't a save file" error.txt
}

# It never gets too long for the next run, either.
check_short_file_is_saved_to_whatever_it_holds() {
  make_long_files
  for source in *.long; do
    for size in $(seq 0 60); do
      head -c $size $source > game.sav
      echo 1 | toy hardest 7 game.sav > /dev/null
      expect_saved_level hardest
    done
  done
}

# ---- Memory that fails ----

check_file_that_cant_be_opened_is_an_error() {
  expect_toy_fails 1 easy 1 no/such/folder < /dev/null
  grep -q "^Can't open the save file" error.txt
}

check_refused_write_stops_the_toy_before_it_shows_the_move() {
  echo 3 | toy easy 7 game.sav > /dev/null
  cp game.sav before.sav
  status=0
  said=$(set +x; trap '' XFSZ; ulimit -f 0; echo 1 | toy easy 7 game.sav 2>&1) || status=$?
  test $status = 1
  test "$(echo "$said" | sed '$d')" = "$(toy easy 7 game.sav < /dev/null)"
  echo "$said" | tail -n 1 | grep -q "^Can't write the save file"
  cmp game.sav before.sav
}

# The null device takes every write and keeps nothing. The toy says so once, and plays on.
check_save_that_doesnt_take_is_reported_once() {
  echo 42 | toy easy 7 /dev/null > unsaved.txt
  test "$(count_warnings unsaved.txt)" = 1
  test "$(sed -n 's/^The toy sows \(.\):.*/\1/p' unsaved.txt | tr -d '\n')" = ae
  echo 42 | toy easy 7 game.sav > saved.txt
  without_warnings unsaved.txt | cmp - saved.txt
}

# A move and its reply write each slot once. Whichever byte is stuck, the toy plays as it would have.
check_stuck_byte_is_reported_just_if_it_spoils_a_record() {
  echo 4 | toy easy 7 sound.sav > sound.txt
  for at in $(seq 0 59); do
    for value in 0 255; do
      rm -f game.sav
      echo 4 | STUCK_AT=$at STUCK_VALUE=$value worn_toy easy 7 game.sav > worn.txt
      test "$(count_warnings worn.txt)" = $(($(od -An -tu1 -j$at -N1 sound.sav) != value))
      without_warnings worn.txt | cmp - sound.txt
    done
  done
}

# ---- Running the checks ----

build
rm -rf "$out/checks"
test $# -gt 0 || set -- $(sed -n 's/^\(check_[a-z0-9_]*\)().*/\1/p' "$0")
failures=0
for check; do
  mkdir -p "$out/checks/$check"
  log=$out/checks/$check.log

  # The shell would ignore `set -e` in a check that was the condition of an `if` or a `||`.
  set +e
  (set -ex; cd "$out/checks/$check"; $check) > "$log" 2>&1
  status=$?
  set -e

  if [ $status != 0 ]; then
    echo "FAILED: $check, whose files are in tmp/hosts/checks. It ended with:"
    tail -n 10 "$log"
    failures=$((failures + 1))
  fi
done

echo "$(($# - failures)) of $# checks passed."
test $failures = 0
