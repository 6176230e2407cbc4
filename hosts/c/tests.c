// Tests what only a C caller can see: the results' fields, memory, threads and very long touches.
// An argument sets the number of bells for the longest touch.
#include <pthread.h>
#include <stdio.h>
#include <stdlib.h>
#include <string.h>
#include "bellproof.h"

#define EXPECT(condition) expect(condition, #condition, __LINE__)

static void expect(bool is_true, const char *condition, int line) {
  if (is_true) return;
  printf("FAILED: line %d: %s\n", line, condition);
  exit(1);
}

static bellproof_U8List text(const char *string) { return (bellproof_U8List){(uint8_t *)string, strlen(string), 0}; }

static bool says(bellproof_Text words, const char *string) {
  return words.size == strlen(string) && memcmp(words.data, string, words.size) == 0;
}

static bellproof_Call bob = {.name = {(uint8_t *)"b", 1, 0}, .notation = {(uint8_t *)"14", 2, 0}};

static bellproof_Position tenor[] = {
    {.name = {(uint8_t *)"M", 1, 0}, .bell = 8, .place = 6},
    {.name = {(uint8_t *)"W", 1, 0}, .bell = 8, .place = 7},
    {.name = {(uint8_t *)"H", 1, 0}, .bell = 8, .place = 8},
};

static bellproof_Composition cambridge_major(const char *calling) {
  return (bellproof_Composition){
      .bells = 8,
      .method = text("x38x14x1258x36x14x58x16x78,12"),
      .calls = {&bob, 1, 0},
      .positions = {tenor, 3, 0},
      .calling = text(calling),
  };
}

#define PART "b@M b@M b@W b@W b@H b@H b@H "
static const char middletons_peal[] = PART PART PART PART PART;

static void *test_a_peal_passes(void *unused) {
  bellproof_Composition peal = cambridge_major(middletons_peal);
  bellproof_ReportOrRefusal result = bellproof_prove_composition(&peal);
  EXPECT(result.kind == bellproof_ReportOrRefusal_ok);
  EXPECT(result.ok.verdict.kind == bellproof_Verdict_passes);
  EXPECT(result.ok.rows.size == 5601 && result.ok.calls.size == 35);
  EXPECT(memcmp(result.ok.rows.data[1].data, (uint8_t[]){2, 1, 4, 3, 6, 5, 8, 7}, 8) == 0);
  bellproof_drop_Report(&result.ok);
  return unused;
}

static void test_threads_can_prove_at_once(void) {
  pthread_t threads[4];
  for (int i = 0; i < 4; i++) EXPECT(pthread_create(&threads[i], NULL, test_a_peal_passes, NULL) == 0);
  for (int i = 0; i < 4; i++) EXPECT(pthread_join(threads[i], NULL) == 0);
}

static void test_a_failure_points_at_rows_and_calls(void) {
  bellproof_Composition touch = cambridge_major("b@H");
  bellproof_ReportOrRefusal result = bellproof_prove_composition(&touch);
  EXPECT(result.kind == bellproof_ReportOrRefusal_ok);
  EXPECT(result.ok.verdict.kind == bellproof_Verdict_never_comes_round);

  bellproof_Repeat repeat = result.ok.verdict.never_comes_round;
  EXPECT(repeat.first.row == 224 && repeat.first.lead == 7 && repeat.first.change == 32);
  EXPECT(repeat.second.row == 448 && repeat.second.calls_before == 1);
  EXPECT(memcmp(result.ok.rows.data[224].data, result.ok.rows.data[448].data, 8) == 0);

  bellproof_CallInTouch call = result.ok.calls.data[0];
  EXPECT(says(call.name, "b") && call.position.is_some && says(call.position.value, "H"));
  bellproof_drop_Report(&result.ok);
}

static void test_a_refusal_points_at_the_input(void) {
  bellproof_Composition touch = cambridge_major("b@H b@Q");
  bellproof_ReportOrRefusal result = bellproof_prove_composition(&touch);
  EXPECT(result.kind == bellproof_ReportOrRefusal_failed);
  EXPECT(result.failed.input.kind == bellproof_Input_calling);
  EXPECT(result.failed.at.is_some && result.failed.at.value == 4);
  bellproof_drop_Refusal(&result.failed);

  bellproof_Composition blank = {.bells = 6};
  result = bellproof_prove_composition(&blank);
  EXPECT(result.kind == bellproof_ReportOrRefusal_failed);
  EXPECT(result.failed.input.kind == bellproof_Input_method);
  bellproof_drop_Refusal(&result.failed);
}

static void test_spliced_is_summed_up_as_data(void) {
  bellproof_Method methods[] = {
      {.name = text("Unused"), .notation = text("x")},
      {.name = text("Little"), .notation = text("x16x14,12")},
      {.name = text("Plain"), .notation = text("x16x16x16,12")},
  };
  bellproof_Composition touch = {.bells = 6, .methods = {methods, 3, 0}, .order = text("Plain Little")};
  bellproof_ReportOrRefusal result = bellproof_prove_composition(&touch);
  EXPECT(result.kind == bellproof_ReportOrRefusal_ok && result.ok.splicing.is_some);

  bellproof_Splicing splicing = result.ok.splicing.value;
  EXPECT(splicing.leads.size == 3 && splicing.leads.data[1].method == 1 && splicing.leads.data[1].first_row == 13);
  EXPECT(splicing.counts.size == 2 && splicing.counts.data[0].method == 1 && splicing.counts.data[0].changes == 8);
  EXPECT(splicing.changes_of_method == 2);
  bellproof_drop_Report(&result.ok);

  methods[2].notation = text("x18");
  result = bellproof_prove_composition(&touch);
  EXPECT(result.kind == bellproof_ReportOrRefusal_failed);
  EXPECT(result.failed.input.kind == bellproof_Input_named_method && result.failed.input.named_method == 2);
  bellproof_drop_Refusal(&result.failed);
}

static void test_a_stray_byte_is_refused_outside_try(void) {
  bellproof_Composition latin1 = {.bells = 6, .method = text("x16\xD7" "16x16,12")};
  bellproof_ReportOrRefusal result = bellproof_prove_composition(&latin1);
  EXPECT(result.kind == bellproof_ReportOrRefusal_failed);
  EXPECT(result.failed.input.kind == bellproof_Input_method);
  EXPECT(result.failed.at.is_some && result.failed.at.value == 3);
  bellproof_drop_Refusal(&result.failed);
}

enum { NOWHERE = -1 };

static void expect_refusal(bellproof_Composition composition, int input, int at, const char *quoted) {
  bellproof_ReportOrRefusal result = bellproof_prove_composition(&composition);
  EXPECT(result.kind == bellproof_ReportOrRefusal_failed && result.failed.input.kind == input);
  EXPECT((result.failed.at.is_some ? result.failed.at.value : NOWHERE) == at);

  char words[1000];
  snprintf(words, sizeof words, "%.*s", (int)result.failed.explanation.size, result.failed.explanation.data);
  EXPECT(strstr(words, quoted));
  bellproof_drop_Refusal(&result.failed);
}

// Puts these bytes, none of which is part of a character, into each of a composition's texts.
static void expect_refused_everywhere(const char *stray) {
  char first[8], all[40] = "", notation[20], name[20], shown[80], calling[40];
  sprintf(first, "<0x%02X>", (uint8_t)stray[0]);
  for (const char *byte = stray; *byte; byte++) sprintf(all + strlen(all), "<0x%02X>", (uint8_t)*byte);
  sprintf(notation, "x1%s4", stray);
  sprintf(name, "é%s\u00A0🔔", stray);
  sprintf(shown, "\"é%s<U+00A0>🔔\"", all);

  expect_refusal((bellproof_Composition){.bells = 8, .method = text(notation)}, bellproof_Input_method, 2, first);

  bellproof_Composition touch = cambridge_major("");
  touch.calls.data = &(bellproof_Call){.name = text("b"), .notation = text(notation)};
  expect_refusal(touch, bellproof_Input_call, 2, first);
  touch.calls.data->name = text(name);
  expect_refusal(touch, bellproof_Input_call, 2, shown);
  touch.calls.data->notation = text("14");
  expect_refusal(touch, bellproof_Input_call, NOWHERE, shown);

  touch = cambridge_major("");
  touch.positions = (bellproof_PositionList){&(bellproof_Position){.name = text(name), .bell = 8, .place = 8}, 1, 0};
  expect_refusal(touch, bellproof_Input_position, NOWHERE, shown);

  bellproof_Method method = {.name = text(name), .notation = text(notation)};
  touch = (bellproof_Composition){.bells = 8, .methods = {&method, 1, 0}, .order = text(name)};
  expect_refusal(touch, bellproof_Input_named_method, 2, first);
  method.notation = text("x18");
  expect_refusal(touch, bellproof_Input_named_method, NOWHERE, shown);
  method.name = text("M");
  expect_refusal(touch, bellproof_Input_order, 0, shown);

  const char *callings[] = {"b@H %s", "b@H %s@9", "b@H b@%s"};
  for (int i = 0; i < 3; i++) {
    sprintf(calling, callings[i], name);
    expect_refusal(cambridge_major(calling), bellproof_Input_calling, 4, shown);
  }
}

static void test_a_peal_can_be_given_in_parts(void) {
  bellproof_Composition peal = cambridge_major(PART);
  peal.parts.is_some = true;
  peal.parts.value = 5;
  bellproof_ReportOrRefusal result = bellproof_prove_composition(&peal);
  EXPECT(result.kind == bellproof_ReportOrRefusal_ok);
  EXPECT(result.ok.verdict.kind == bellproof_Verdict_passes && result.ok.rows.size == 5601);
  EXPECT(result.ok.calls.size == 35 && result.ok.calls.data[34].spot.lead == 175);
  bellproof_drop_Report(&result.ok);

  peal.parts.value = 0;
  expect_refusal(peal, bellproof_Input_parts, NOWHERE, "In the parts:");
}

static void test_every_kind_of_stray_byte_is_refused_in_every_text(void) {
  for (int byte = 0x80; byte <= 0xFF; byte++) expect_refused_everywhere((char[]){(char)byte, 0});

  const char *sequences[] = {
      "\xE2\x80",         "\xF0\x9F\x94",                              // Cut short
      "\xC0\x80",         "\xE0\x9F\xBF",         "\xF0\x8F\xBF\xBF",  // Longer than they need to be
      "\xED\xA0\x80",     "\xED\xBF\xBF",                              // Surrogates
      "\xF4\x90\x80\x80", "\xF8\x88\x80\x80\x80",                      // Beyond Unicode
  };
  for (size_t i = 0; i < sizeof sequences / sizeof *sequences; i++) expect_refused_everywhere(sequences[i]);
}

static void test_a_heap_can_be_used_again_once_it_is_started_afresh(void) {
  bellproof_Composition course = cambridge_major(""), peal = cambridge_major(middletons_peal);
  bellproof_Heap heap = {.limit = 200000};
  EXPECT(bellproof_TRY(&heap, bellproof_prove_composition(&course)) == bellproof_RETURNED);
  bellproof_free_heap(&heap);
  EXPECT(bellproof_TRY(&heap, bellproof_prove_composition(&course)) == bellproof_HEAP_LOST);

  heap = (bellproof_Heap){.limit = 200000};
  EXPECT(bellproof_TRY(&heap, bellproof_prove_composition(&peal)) == bellproof_OUT_OF_MEMORY);
  EXPECT(bellproof_TRY(&heap, bellproof_prove_composition(&course)) == bellproof_HEAP_LOST);
  bellproof_free_heap(&heap);

  heap = (bellproof_Heap){.limit = 200000};
  EXPECT(bellproof_TRY(&heap, bellproof_prove_composition(&course)) == bellproof_RETURNED);
  bellproof_free_heap(&heap);
}

// Plain changes ring every row by swapping one pair at a time. The last bell hunts from end to end,
// and at each end the others take one step of their own plain changes. Returns the lower place of
// the pair, from 0.
static int swapped_place(int bells, size_t change) {
  if (bells == 2) return 0;
  size_t sweep = change / bells;
  int step = change % bells;
  bool is_going_down = sweep % 2 == 0;
  if (step < bells - 1) return is_going_down ? bells - 2 - step : step;
  return swapped_place(bells - 1, sweep) + is_going_down;
}

static void test_every_row_can_be_rung(int bells) {
  size_t changes = 1, size = 0;
  for (int bell = 2; bell <= bells; bell++) changes *= bell;

  uint8_t *notation = malloc(changes * bells);
  EXPECT(notation);
  for (size_t change = 0; change < changes; change++) {
    int swapped = swapped_place(bells, change);
    for (int place = 0; place < bells; place++) {
      if (place != swapped && place != swapped + 1) notation[size++] = bellproof_symbols.data[place];
    }
    notation[size++] = '.';
  }

  bellproof_Composition extent = {.bells = bells, .method = {notation, size, 0}};
  bellproof_ReportOrRefusal result = bellproof_prove_composition(&extent);
  EXPECT(result.kind == bellproof_ReportOrRefusal_ok);
  EXPECT(result.ok.verdict.kind == bellproof_Verdict_passes && result.ok.rows.size == changes + 1);
  bellproof_drop_Report(&result.ok);
  free(notation);
}

int main(int argc, char **argv) {
  test_a_peal_passes(NULL);
  test_threads_can_prove_at_once();
  test_a_failure_points_at_rows_and_calls();
  test_a_refusal_points_at_the_input();
  test_spliced_is_summed_up_as_data();
  test_a_stray_byte_is_refused_outside_try();
  test_a_peal_can_be_given_in_parts();
  test_every_kind_of_stray_byte_is_refused_in_every_text();
  test_a_heap_can_be_used_again_once_it_is_started_afresh();
  test_every_row_can_be_rung(argc > 1 ? atoi(argv[1]) : 9);
}
