// A stand-in for a practice simulator. It prints a composition's rows, and then the verdict.
#include <errno.h>
#include <stdio.h>
#include <stdlib.h>
#include <string.h>
#include "bellproof.h"

enum { PASSES, FAILS, REFUSED, TROUBLE };

static _Noreturn void usage(void) {
  fputs("usage: conduct BELLS METHOD CALLING [OPTION]...\n"
        "  --call NAME NOTATION            a call that finishes with the lead\n"
        "  --call-at NAME NOTATION CHANGE  a call that begins at that change of the lead\n"
        "  --position NAME BELL PLACE      where a call leaves that bell in that place\n"
        "  --method NAME NOTATION          a method of spliced, for which METHOD has to be empty\n"
        "  --order ORDER                   the name of each lead's method, with spaces between\n"
        "  --parts N                       how many times to call CALLING, which is then one part's\n",
        stderr);
  exit(TROUBLE);
}

// A capacity of 0 tells the library that the memory is ours. It only reads it.
static bellproof_U8List text(const char *string) { return (bellproof_U8List){(uint8_t *)string, strlen(string), 0}; }

static int64_t number(const char *string) {
  char *end;
  errno = 0;
  long long value = strtoll(string, &end, 10);
  if (errno || end == string || *end) usage();
  return value;
}

static void *allocate(size_t count, size_t size) {
  void *items = calloc(count, size);
  if (items) return items;
  fputs("Stopped: Memory\n", stderr);  // These are the library's words for it too.
  exit(TROUBLE);
}

static void print_text(bellproof_Text words, FILE *out) { fwrite(words.data, 1, words.size, out); }

// Adds each option to the composition, whose lists have room for them.
static void read_options(char **option, int left, bellproof_Composition *composition) {
  while (left > 0) {
    int used;
    if (strcmp(option[0], "--call") == 0 && left >= (used = 3)) {
      composition->calls.data[composition->calls.size++] =
          (bellproof_Call){.name = text(option[1]), .notation = text(option[2])};
    } else if (strcmp(option[0], "--call-at") == 0 && left >= (used = 4)) {
      composition->calls.data[composition->calls.size++] = (bellproof_Call){
          .name = text(option[1]), .notation = text(option[2]), .starts_at = {true, number(option[3])}};
    } else if (strcmp(option[0], "--position") == 0 && left >= (used = 4)) {
      composition->positions.data[composition->positions.size++] =
          (bellproof_Position){.name = text(option[1]), .bell = number(option[2]), .place = number(option[3])};
    } else if (strcmp(option[0], "--method") == 0 && left >= (used = 3)) {
      composition->methods.data[composition->methods.size++] =
          (bellproof_Method){.name = text(option[1]), .notation = text(option[2])};
    } else if (strcmp(option[0], "--order") == 0 && left >= (used = 2)) {
      composition->order = text(option[1]);
    } else if (strcmp(option[0], "--parts") == 0 && left >= (used = 2)) {
      composition->parts.is_some = true;
      composition->parts.value = number(option[1]);
    } else {
      usage();
    }
    option += used;
    left -= used;
  }
}

static const bellproof_Repeat *find_repeat(const bellproof_Verdict *verdict) {
  switch (verdict->kind) {
    case bellproof_Verdict_repeats: return &verdict->repeats;
    case bellproof_Verdict_never_comes_round: return &verdict->never_comes_round;
    default: return NULL;
  }
}

static void print_report(const bellproof_Report *report, const bellproof_Method *methods) {
  const bellproof_Repeat *repeat = find_repeat(&report->verdict);
  const bellproof_LeadInTouchList *leads = report->splicing.is_some ? &report->splicing.value.leads : NULL;
  size_t next_lead = 0, next_call = 0;
  for (int64_t index = 0; index < (int64_t)report->rows.size; index++) {
    bellproof_U8List row = report->rows.data[index];
    printf("%5lld  ", (long long)index);
    for (size_t place = 0; place < row.size; place++) putchar(bellproof_symbols.data[row.data[place] - 1]);

    if (leads && next_lead < leads->size && leads->data[next_lead].first_row == index) {
      bellproof_U8List name = methods[leads->data[next_lead++].method].name;
      fputs("  ", stdout);
      fwrite(name.data, 1, name.size, stdout);
    }
    if (next_call < report->calls.size && report->calls.data[next_call].spot.row == index) {
      fputs("  ", stdout);
      print_text(report->calls.data[next_call++].name, stdout);
    }
    if (repeat && (index == repeat->first.row || index == repeat->second.row)) fputs("  <- twice", stdout);
    putchar('\n');
  }
  print_text(report->explanation, stdout);
  putchar('\n');
}

static int conduct(const bellproof_Composition *composition) {
  // Inside bellproof_TRY, a lack of memory stops the call and not the program.
  bellproof_Heap heap = {0};
  bellproof_ReportOrRefusal result;
  int status;
  if (bellproof_TRY(&heap, result = bellproof_prove_composition(composition)) != bellproof_RETURNED) {
    const char *reason = bellproof_stopped();
    fprintf(stderr, "Stopped: %s\n", reason ? reason : "the call wasn't made");
    status = TROUBLE;
  } else if (result.kind == bellproof_ReportOrRefusal_failed) {
    print_text(result.failed.explanation, stderr);
    fputc('\n', stderr);
    status = REFUSED;
  } else {
    print_report(&result.ok, composition->methods.data);
    status = result.ok.verdict.kind == bellproof_Verdict_passes ? PASSES : FAILS;
  }
  bellproof_free_heap(&heap);  // This frees the result too.
  return status;
}

int main(int argc, char **argv) {
  if (argc < 4) usage();

  bellproof_Composition composition = {
      .bells = number(argv[1]),
      .method = text(argv[2]),
      .calls = {allocate(argc, sizeof(bellproof_Call)), 0, 0},
      .positions = {allocate(argc, sizeof(bellproof_Position)), 0, 0},
      .calling = text(argv[3]),
      .methods = {allocate(argc, sizeof(bellproof_Method)), 0, 0},
  };
  read_options(argv + 4, argc - 4, &composition);

  int status = conduct(&composition);
  free(composition.calls.data);
  free(composition.positions.data);
  free(composition.methods.data);
  return fflush(stdout) == 0 && !ferror(stdout) ? status : TROUBLE;
}
