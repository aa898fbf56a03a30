// The toy's firmware, with standard input for its buttons and standard output for its lights.
//
//     toy [beginner|easy|medium|hardest] [LUCK] [SAVE_FILE]
//
// The buttons 1 to 6 play the child's pits, from left to right, h asks for a hint, and s asks to stop.
// The save file stands in for the two slots of lasting memory, and holds one after the other.
#include <errno.h>
#include <stdio.h>
#include <stdlib.h>
#include <string.h>
#include <time.h>
#include "oware.h"

enum { STEPS_PER_PASS = 500, ROW_SIZE = 6, PIT_COUNT = 12 };

static const char *const levels[] = {"beginner", "easy", "medium", "hardest"};

static oware_Game game;
static bool wants_hint;

static FILE *save_file;
static oware_U8Array30 slots[2];
static bool has_warned;

// The move that the lights are tracing, one seed on each pass.
static struct {
  bool is_busy;
  oware_Move move;
  int seeds_shown;
} lights;

// The child's pits are labeled 1 to 6, and the toy's a to f.
static char label(int pit) { return "123456abcdef"[pit]; }

static void show_board(void) {
  static const char *const endings[] = {
    [oware_Ending_majority] = "More than half of the seeds are captured.",
    [oware_Ending_starved] = "An empty row can't be fed.",
    [oware_Ending_endless] = "Nobody has captured for a long time.",
    [oware_Ending_agreed] = "You both agreed to stop.",
  };
  oware_View view = oware_Game_view(&game);

  printf("\n          f  e  d  c  b  a\ntoy %2d  ", view.toy_store);
  for (int pit = PIT_COUNT - 1; pit >= ROW_SIZE; pit--) printf("%3d", view.pits.data[pit]);
  printf("\nyou %2d  ", view.child_store);
  for (int pit = 0; pit < ROW_SIZE; pit++) printf("%3d", view.pits.data[pit]);
  printf("\n          1  2  3  4  5  6\n\n");

  if (!view.ending.is_some) return;
  int lead = view.child_store - view.toy_store;
  printf("%s %s\n", endings[view.ending.value], lead > 0 ? "You win!" : lead < 0 ? "The toy wins." : "It's a draw.");
}

static void fail(const char *what) {
  perror(what);
  exit(1);
}

// Returns how many of those bytes the file has.
static size_t read_at(long offset, void *bytes, size_t size) {
  if (fseek(save_file, offset, SEEK_SET) != 0) fail("Can't read the save file");
  size_t count = fread(bytes, 1, size, save_file);
  if (ferror(save_file)) fail("Can't read the save file");
  return count;
}

// A damaged save can look like anything, so only its size shows that a file is something else.
static void refuse_long_file(void) {
  uint8_t extra;
  if (read_at(sizeof slots, &extra, 1) == 0) return;
  fprintf(stderr, "That isn't a save file, since it has more than %zu bytes.\n", sizeof slots);
  exit(1);
}

static void read_slot(oware_Slot slot) {
  memset(slots[slot].data, 0xff, oware_record_size);  // What the file doesn't have yet is like erased memory.
  read_at(slot * oware_record_size, slots[slot].data, oware_record_size);
}

// Reads the slots, and carries on with their game if it's unfinished.
static void resume_game(const char *path) {
  save_file = fopen(path, "r+b");
  if (!save_file && errno == ENOENT) save_file = fopen(path, "w+b");
  if (!save_file) fail("Can't open the save file");
  setbuf(save_file, NULL);  // Each read has to come from the file, and not from a buffer.
  refuse_long_file();

  read_slot(oware_Slot_first);
  read_slot(oware_Slot_second);
  oware_GameOrNoGame resumed = oware_Game_resume(&slots[0], &slots[1]);
  if (resumed.kind != oware_GameOrNoGame_ok) {
    if (resumed.failed == oware_NoGame_damaged) puts("The saved game was damaged, so this is a new one.");
  } else if (!oware_Game_view(&resumed.ok).ending.is_some) {
    game = resumed.ok;
    printf("Carrying on at the %s level.\n", levels[oware_Game_view(&game).level]);
  }
}

// Writes just the one slot, so the other survives whatever happens.
static void save_game(void) {
  if (!save_file) return;
  oware_WriteOrNone write = oware_Game_save(&game, &slots[0], &slots[1]);
  if (!write.is_some) return;

  refuse_long_file();  // It may have grown since it was opened.
  if (fseek(save_file, write.value.slot * oware_record_size, SEEK_SET) != 0
      || fwrite(write.value.record.data, oware_record_size, 1, save_file) != 1
      || fflush(save_file) != 0) fail("Can't write the save file");

  // If there's still something to write once the slot is read back, the save didn't take.
  read_slot(write.value.slot);
  if (oware_Game_save(&game, &slots[0], &slots[1]).is_some && !has_warned) {
    puts("The game can't be saved, but you can play on.");
    has_warned = true;
  }
}

// A move is saved before it's shown, so switching off can't take back one that has been seen.
static void save_and_show(oware_Move move) {
  save_game();
  lights.is_busy = true;
  lights.move = move;
  lights.seeds_shown = 0;
  printf("%s %c:", move.player == oware_Player_toy ? "The toy sows" : "You sow", label(move.from));
}

static void show_taken(const char *how, const uint8_t *seeds) {
  for (int pit = PIT_COUNT - 1; pit >= 0; pit--) {
    if (seeds[pit]) printf("  %d %s from %c\n", seeds[pit], how, label(pit));
  }
}

static void update_lights(void) {
  if (lights.seeds_shown < lights.move.seeds) {
    printf(" %c", label(lights.move.path.data[lights.seeds_shown++]));
    return;
  }

  printf("\n");
  show_taken("captured", lights.move.captured.data);
  show_taken("kept", lights.move.swept.data);
  show_board();
  lights.is_busy = false;
}

static void ask_to_stop(void) {
  static const char *const reasons[] = {
    [oware_NoStop_game_over] = "The game is already over.",
    [oware_NoStop_wrong_turn] = "Wait for your turn.",
    [oware_NoStop_too_early] = "It's too early to stop. That takes 20 moves with no capture, and 12 seeds or fewer in the pits.",
    [oware_NoStop_play_on] = "The toy wants to play this one out.",
  };
  oware_U8Array12OrNoStop kept = oware_Game_stop(&game);
  if (kept.kind != oware_U8Array12OrNoStop_ok) {
    puts(reasons[kept.failed]);
    return;
  }

  save_game();  // As with a move, this comes before it's shown.
  puts("The toy agrees to stop.");
  show_taken("kept", kept.ok.data);
  show_board();
}

static void show_hint(void) {
  oware_Advice advice = oware_Game_advice(&game).ok;
  printf("Try %c.\n", advice.kind == oware_Advice_stop ? 's' : label(advice.pit));
}

static void press(int button) {
  if (button == 'h') wants_hint = true;
  if (button == 's') ask_to_stop();
  if (button < '1' || button > '6') return;

  oware_MoveOrRefusal played = oware_Game_play(&game, button - '1');
  if (played.kind == oware_MoveOrRefusal_ok) save_and_show(played.ok);
  else if (played.failed == oware_Refusal_empty_pit) puts("That pit is empty.");
  else if (played.failed == oware_Refusal_must_feed) puts("The toy has no seeds, so you have to give it some.");
  else puts("You can't play that now.");
}

static int usage(void) {
  fputs("usage: toy [beginner|easy|medium|hardest] [LUCK] [SAVE_FILE]\n", stderr);
  return 2;
}

int main(int argc, char **argv) {
  oware_Level level = oware_Level_beginner;
  while (argc > 1 && strcmp(argv[1], levels[level]) != 0) {
    if (++level > oware_Level_hardest) return usage();
  }

  char *rest = "";
  uint32_t luck = argc > 2 ? (uint32_t)strtoul(argv[2], &rest, 10) : (uint32_t)time(NULL);
  if (*rest || argc > 4) return usage();

  oware_Game_new(level, oware_Player_child, luck, &game);
  if (argc > 3) resume_game(argv[3]);
  show_board();

  // The firmware's one loop. The toy thinks while the lights are still tracing the child's move.
  for (;;) {
    oware_View view = oware_Game_view(&game);
    bool is_toys_turn = view.turn == oware_Player_toy;
    bool should_think = is_toys_turn || wants_hint;  // Otherwise it saves the battery.
    bool is_done = should_think && oware_Game_think(&game, STEPS_PER_PASS).progress == oware_Progress_done;

    if (lights.is_busy) {
      update_lights();
    } else if (view.ending.is_some) {
      return 0;
    } else if (is_toys_turn) {
      if (is_done) save_and_show(oware_Game_reply(&game).ok);
    } else if (wants_hint) {
      if (is_done) show_hint();
      wants_hint = !is_done;
    } else {
      // A real toy would poll its buttons here, and not wait for one.
      fflush(stdout);
      int button = getchar();
      if (button == EOF) return 0;
      press(button);
    }
  }
}
