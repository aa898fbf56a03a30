// Plays whole games through the C interface, as firmware would. No test depends on another.
#include <stdio.h>
#include <stdlib.h>
#include <string.h>
#include "oware.h"

#define EXPECT(condition) \
  do { if (!(condition)) { printf("FAILED at line %d: %s\n", __LINE__, #condition); exit(1); } } while (0)

// Each test starts this again.
static uint64_t random_state;

static uint32_t random_below(uint32_t limit) {
  random_state = random_state * 6364136223846793005u + 1442695040888963407u;
  return (uint32_t)(random_state >> 33) % limit;
}

// Follows a move as the lights would, and checks that they end up showing the game's board.
static void follow(oware_View *lights, oware_Move move, const oware_Game *game) {
  EXPECT(move.player == lights->turn && lights->playable.data[move.from]);
  lights->pits.data[move.from] -= move.seeds;
  for (int seed = 0; seed < move.seeds; seed++) lights->pits.data[move.path.data[seed]]++;
  for (int pit = 0; pit < 12; pit++) {
    lights->pits.data[pit] -= move.captured.data[pit] + move.swept.data[pit];
    *(move.player == oware_Player_child ? &lights->child_store : &lights->toy_store) += move.captured.data[pit];
    *(pit < 6 ? &lights->child_store : &lights->toy_store) += move.swept.data[pit];
  }

  oware_View view = oware_Game_view(game);
  EXPECT(memcmp(lights->pits.data, view.pits.data, 12) == 0);
  EXPECT(lights->child_store == view.child_store && lights->toy_store == view.toy_store);
  EXPECT(view.toy_will_win || !lights->toy_will_win);
  bool has_captured = memcmp(move.captured.data, (uint8_t[12]){0}, 12) != 0;
  EXPECT(view.quiet_moves == (has_captured ? 0 : lights->quiet_moves + 1));
  *lights = view;
}

// Presses any button, including some that don't exist, until one is accepted.
static oware_Move press_buttons(oware_Game *game, const oware_View *view) {
  for (;;) {
    int pit = (int)random_below(16) - 2;
    oware_MoveOrRefusal played = oware_Game_play(game, pit);
    EXPECT((played.kind == oware_MoveOrRefusal_ok) == (pit >= 0 && pit < 12 && view->playable.data[pit]));
    if (played.kind == oware_MoveOrRefusal_ok) return played.ok;
  }
}

static oware_Move play_hint(oware_Game *game) {
  while (oware_Game_think(game, 10).progress == oware_Progress_no_move) {}
  oware_U8OrNoMove hint = oware_Game_hint(game);
  EXPECT(hint.kind == oware_U8OrNoMove_ok);
  oware_AdviceOrNoMove advice = oware_Game_advice(game);
  EXPECT(advice.kind == oware_AdviceOrNoMove_ok && (advice.ok.kind == oware_Advice_stop || advice.ok.pit == hint.ok));
  oware_MoveOrRefusal played = oware_Game_play(game, hint.ok);
  EXPECT(played.kind == oware_MoveOrRefusal_ok);
  return played.ok;
}

// Thinks in uneven slices, and checks the move against a copy that gets the same total at once.
static oware_Move think_and_reply(oware_Game *game, bool is_hurried) {
  oware_Game unsliced = *game;
  oware_Progress enough = is_hurried ? oware_Progress_has_move : oware_Progress_done;
  oware_Thought thought;
  uint32_t total = 0;
  do {
    uint32_t budget = random_below(2) ? random_below(4) : random_below(2000);
    thought = oware_Game_think(game, budget);
    EXPECT(thought.steps <= budget);
    total += thought.steps;
    if (thought.progress == oware_Progress_no_move) {
      oware_MoveOrNoMove early = oware_Game_reply(game);
      EXPECT(early.kind == oware_MoveOrNoMove_failed && early.failed == oware_NoMove_still_thinking);
    }
  } while (thought.progress < enough);

  EXPECT(oware_Game_think(&unsliced, is_hurried ? total : UINT32_MAX).steps == total);
  oware_MoveOrNoMove reply = oware_Game_reply(game), expected = oware_Game_reply(&unsliced);
  EXPECT(reply.kind == oware_MoveOrNoMove_ok && expected.kind == oware_MoveOrNoMove_ok);
  EXPECT(reply.ok.from == expected.ok.from);
  return reply.ok;
}

// Asks a copy of the game to stop, and checks the answer against the hint, the house rule and the lights.
// Returns whether the toy agreed.
static bool try_stopping(const oware_Game *game) {
  oware_View before = oware_Game_view(game);
  int rows[2] = {0, 0};
  for (int pit = 0; pit < 12; pit++) rows[pit / 6] += before.pits.data[pit];

  oware_Game asked = *game;
  oware_U8Array12OrNoStop answer = oware_Game_stop(&asked);
  oware_View view = oware_Game_view(&asked);
  EXPECT(view.turn == before.turn && view.quiet_moves == before.quiet_moves);

  oware_AdviceOrNoMove advice = oware_Game_advice(game);
  EXPECT((advice.kind == oware_AdviceOrNoMove_ok && advice.ok.kind == oware_Advice_stop)
    == (answer.kind == oware_U8Array12OrNoStop_ok && view.child_store > view.toy_store));

  int reason = before.ending.is_some ? oware_NoStop_game_over
    : before.turn == oware_Player_toy ? oware_NoStop_wrong_turn
    : before.quiet_moves < 20 || rows[0] + rows[1] > 12 ? oware_NoStop_too_early
    : before.toy_will_win && before.toy_store + rows[1] <= 24 ? oware_NoStop_play_on
    : -1;
  if (reason >= 0) {
    EXPECT(answer.kind == oware_U8Array12OrNoStop_failed && answer.failed == reason);
    EXPECT(memcmp(view.pits.data, before.pits.data, 12) == 0);
    return false;
  }

  EXPECT(answer.kind == oware_U8Array12OrNoStop_ok && memcmp(answer.ok.data, before.pits.data, 12) == 0);
  EXPECT(view.child_store == before.child_store + rows[0] && view.toy_store == before.toy_store + rows[1]);
  EXPECT(view.ending.is_some && view.ending.value == oware_Ending_agreed);
  return true;
}

// Returns at how many points the toy would have agreed to stop.
static int play_game(oware_Level level, oware_Player first, uint32_t luck) {
  int stops_agreed = 0;
  oware_Game game;
  oware_Game_new(level, first, luck, &game);
  oware_View lights = oware_Game_view(&game);
  while (!lights.ending.is_some) {
    oware_Move move;
    if (lights.turn == oware_Player_toy) move = think_and_reply(&game, random_below(2));
    else move = random_below(2) ? press_buttons(&game, &lights) : play_hint(&game);
    follow(&lights, move, &game);
    stops_agreed += try_stopping(&game);
  }

  EXPECT(lights.child_store + lights.toy_store == 48);
  EXPECT(!lights.toy_will_win || lights.toy_store > 24);
  return stops_agreed;
}

static void test_whole_games(void) {
  int stops_agreed = 0;
  for (oware_Level level = oware_Level_beginner; level <= oware_Level_hardest; level++) {
    for (uint32_t luck = 0; luck < 40; luck++) stops_agreed += play_game(level, luck % 2, luck);
  }

  EXPECT(stops_agreed > 0);
}

// Thinks until it's done, within README.md's limits, and plays the hint or the reply.
static oware_Move play_best(oware_Game *game, oware_Level level) {
  static const uint32_t most_steps[] = {9, 59, 59, 200000};
  oware_View view = oware_Game_view(game);
  oware_Thought thought = oware_Game_think(game, UINT32_MAX);
  EXPECT(thought.progress == oware_Progress_done);
  if (view.turn == oware_Player_child) {
    EXPECT(thought.steps <= 20000);
    return play_hint(game);
  }

  EXPECT(thought.steps <= most_steps[level] || (level == oware_Level_hardest && view.toy_will_win));
  oware_MoveOrNoMove reply = oware_Game_reply(game);
  EXPECT(reply.kind == oware_MoveOrNoMove_ok);
  return reply.ok;
}

// Firmware may start a game in memory that holds anything, such as the last game.
static void play_in_used_memory(oware_Level level) {
  oware_Game clean, used;
  memset(&clean, 0, sizeof clean);
  memset(&used, 0xff, sizeof used);
  oware_Game_new(level, oware_Player_toy, 3, &clean);
  oware_Game_new(level, oware_Player_toy, 3, &used);
  while (!oware_Game_view(&clean).ending.is_some) {
    EXPECT(play_best(&clean, level).from == play_best(&used, level).from);
  }

  EXPECT(oware_Game_view(&used).ending.is_some);
}

static void test_used_memory(void) {
  for (oware_Level level = oware_Level_beginner; level <= oware_Level_hardest; level++) play_in_used_memory(level);
}

// Returns a finished game, in which the child only followed hints.
static oware_Game game_by_hints(oware_Level level, uint32_t luck) {
  oware_Game game;
  oware_Game_new(level, luck % 2, luck, &game);
  while (!oware_Game_view(&game).ending.is_some) play_best(&game, level);
  return game;
}

static uint32_t wins_by_hints(oware_Level level, uint32_t games) {
  uint32_t wins = 0;
  for (uint32_t luck = 0; luck < games; luck++) {
    oware_Game game = game_by_hints(level, luck);
    if (oware_Game_view(&game).child_store > 24) wins++;
  }

  return wins;
}

static void test_strength_of_hints(void) {
  EXPECT(wins_by_hints(oware_Level_medium, 40) >= 38);
  EXPECT(wins_by_hints(oware_Level_hardest, 40) <= 4);
}

// Hashes every move of two games on each level, by a child who only follows hints.
static void test_play_is_unchanged(void) {
  uint32_t hash = 0;
  for (uint32_t luck = 0; luck < 8; luck++) {
    oware_Game game;
    oware_Game_new(luck / 2, luck % 2, luck, &game);
    while (!oware_Game_view(&game).ending.is_some) hash = hash * 31 + play_best(&game, luck / 2).from;
  }

  // This came from the library before games could be stopped. Only a change to how it plays may alter it.
  EXPECT(hash == 1016632138u);
}

// Saves a game, and resumes from each point where the power could cut that write.
static void save_with_cuts(const oware_Game *game, oware_U8Array30 slots[2]) {
  oware_GameOrNoGame before = oware_Game_resume(&slots[0], &slots[1]);
  oware_WriteOrNone write = oware_Game_save(game, &slots[0], &slots[1]);
  if (!write.is_some) return;

  for (int at = 0; at < oware_record_size; at++) {
    oware_GameOrNoGame cut = oware_Game_resume(&slots[0], &slots[1]);
    EXPECT(cut.kind == before.kind);
    if (cut.kind == oware_GameOrNoGame_ok) EXPECT(!oware_Game_save(&before.ok, &slots[0], &slots[1]).is_some);
    slots[write.value.slot].data[at] = write.value.record.data[at];
  }

  EXPECT(!oware_Game_save(game, &slots[0], &slots[1]).is_some);
}

static oware_Game resume(const oware_U8Array30 slots[2]) {
  oware_GameOrNoGame resumed = oware_Game_resume(&slots[0], &slots[1]);
  EXPECT(resumed.kind == oware_GameOrNoGame_ok);
  return resumed.ok;
}

// Switches one toy off before every move, partway through its thinking, and leaves another on.
static void play_with_power_cuts(oware_Level level, uint32_t luck, oware_U8Array30 slots[2]) {
  oware_Game steady, cut;
  oware_Game_new(level, luck % 2, luck, &steady);
  oware_Game_new(level, luck % 2, luck, &cut);
  for (;;) {
    oware_Game_think(&cut, random_below(20000));
    save_with_cuts(&cut, slots);
    cut = resume(slots);

    oware_View expected = oware_Game_view(&steady), view = oware_Game_view(&cut);
    EXPECT(memcmp(view.pits.data, expected.pits.data, 12) == 0 && view.turn == expected.turn);
    EXPECT(view.child_store == expected.child_store && view.level == level);
    EXPECT(view.ending.is_some == expected.ending.is_some);
    if (view.ending.is_some) {
      EXPECT(view.ending.value == expected.ending.value && view.toy_will_win == expected.toy_will_win);
      return;
    }

    oware_Game_think(&cut, UINT32_MAX);
    uint8_t pit = play_best(&steady, level).from;
    EXPECT((view.turn == oware_Player_toy ? oware_Game_reply(&cut).ok : play_hint(&cut)).from == pit);
  }
}

// The games share their slots, as on a real toy, so each is saved over the one before.
static void test_power_cuts(void) {
  oware_U8Array30 slots[2] = {0};
  for (uint32_t luck = 0; luck < 16; luck++) play_with_power_cuts(luck / 4, luck, slots);
}

// Makes a record's check right, as README.md describes it.
static void seal(oware_U8Array30 *record) {
  uint32_t check = 0xffffffff;
  for (int bit = 0; bit < 25 * 8; bit++) {
    bool is_odd = (check ^ (record->data[bit / 8] >> bit % 8)) & 1;
    check = check >> 1 ^ (is_odd ? 0xedb88320 : 0);
  }

  for (int at = 0; at < 4; at++) record->data[25 + at] = (uint8_t)(~check >> 8 * at);
  record->data[29] = record->data[0];
}

// These have no check yet. In the first, the child has just opened on hardest. In the second, on
// medium, the child may just ask to stop.
static const oware_U8Array30 opening_record =
  {{0, 1, 3, 1, 7, 0, 0, 0, 4, 4, 0, 5, 5, 5, 5, 4, 4, 4, 4, 4, 0, 0, 1, 255, 255}};
static const oware_U8Array30 stoppable_record =
  {{0, 1, 2, 0, 7, 0, 0, 0, 0, 5, 1, 0, 1, 3, 0, 1, 0, 0, 0, 1, 20, 16, 20, 255, 255}};

// Seals a record in the first slot, and erases the second.
static void fill_slots(oware_U8Array30 slots[2], oware_U8Array30 record) {
  slots[0] = record;
  seal(&slots[0]);
  memset(&slots[1], 0xff, sizeof slots[1]);
}

static void expect_no_game(const oware_U8Array30 slots[2], oware_NoGame reason) {
  oware_GameOrNoGame resumed = oware_Game_resume(&slots[0], &slots[1]);
  EXPECT(resumed.kind == oware_GameOrNoGame_failed && resumed.failed == reason);
}

static void test_handmade_records(void) {
  oware_U8Array30 slots[2];
  memset(&slots[0], 0, sizeof slots[0]);
  memset(&slots[1], 0xff, sizeof slots[1]);
  expect_no_game(slots, oware_NoGame_nothing_saved);

  slots[0] = opening_record;
  expect_no_game(slots, oware_NoGame_damaged);
  seal(&slots[0]);
  oware_Game game = resume(slots);
  EXPECT(play_best(&game, oware_Level_hardest).from == 7);

  slots[0].data[8] = 5;
  seal(&slots[0]);
  expect_no_game(slots, oware_NoGame_damaged);
}

// Returns a game that has just begun, with the longest win that can be forged.
static oware_Game game_with_forged_win(void) {
  oware_U8Array30 slots[2], record = opening_record;
  record.data[24] = 32;
  fill_slots(slots, record);
  return resume(slots);
}

// It keeps the toy thinking, but only for each slice's budget.
static void test_forged_win(void) {
  oware_Game game = game_with_forged_win();
  oware_Thought thought = oware_Game_think(&game, 1000000);
  EXPECT(thought.steps == 1000000 && thought.progress == oware_Progress_no_move);
  EXPECT(!oware_Game_view(&game).toy_will_win);
}

// Puts a game in the slots, and returns it once it has been resumed and stopped.
static oware_Game stopped_game(oware_U8Array30 slots[2]) {
  fill_slots(slots, stoppable_record);
  oware_Game game = resume(slots);
  EXPECT(oware_Game_stop(&game).kind == oware_U8Array12OrNoStop_ok);
  return game;
}

// Checks a stopped game's record against README.md's table.
static void test_stopped_record(void) {
  oware_U8Array30 slots[2];
  oware_Game game = stopped_game(slots);
  save_with_cuts(&game, slots);

  oware_U8Array30 expected = {{1, 1, 2, 0, 7, [20] = 30, 18, 20, 3, 255}};
  seal(&expected);
  EXPECT(memcmp(&slots[1], &expected, sizeof expected) == 0);
}

// Sets each byte of a game's record to every value, with a right check, and plays what's accepted.
static void resume_forged_records(oware_Game original) {
  oware_U8Array30 slots[2];
  memset(slots, 0xff, sizeof slots);
  const oware_U8Array30 record = oware_Game_save(&original, &slots[0], &slots[1]).value.record;
  for (int change = 0; change < 25 * 256; change++) {
    slots[0] = record;
    slots[0].data[change / 256] = (uint8_t)change;
    seal(&slots[0]);
    oware_GameOrNoGame resumed = oware_Game_resume(&slots[0], &slots[1]);
    if (resumed.kind != oware_GameOrNoGame_ok) continue;

    oware_Game game = resumed.ok;
    oware_View lights = oware_Game_view(&game);
    while (!lights.ending.is_some) {
      if (lights.turn == oware_Player_child) follow(&lights, press_buttons(&game, &lights), &game);
      else if (oware_Game_think(&game, 100).progress == oware_Progress_no_move) break;
      else follow(&lights, oware_Game_reply(&game).ok, &game);
    }

    int seeds = lights.child_store + lights.toy_store;
    for (int pit = 0; pit < 12; pit++) seeds += lights.pits.data[pit];
    EXPECT(seeds == 48 && (!lights.toy_will_win || lights.toy_store > 24));
  }
}

static void test_forged_records(void) {
  oware_U8Array30 slots[2];
  resume_forged_records(game_by_hints(oware_Level_hardest, 15));
  resume_forged_records(game_with_forged_win());
  resume_forged_records(stopped_game(slots));
}

static void test_size_of_game(void) { EXPECT(sizeof(oware_Game) <= 1100); }

// The last name that's printed is that of the test that failed.
#define RUN(test) do { puts(#test); fflush(stdout); random_state = 1; test(); } while (0)

int main(void) {
  RUN(test_whole_games);
  RUN(test_used_memory);
  RUN(test_strength_of_hints);
  RUN(test_play_is_unchanged);
  RUN(test_power_cuts);
  RUN(test_handmade_records);
  RUN(test_forged_win);
  RUN(test_stopped_record);
  RUN(test_forged_records);
  RUN(test_size_of_game);
  puts("The C tests passed.");
}
