# bellproof

bellproof is a library for C programs, such as a practice simulator. It tells a conductor whether a
change ringing composition works, before a band spends three hours ringing it. You give it the number
of bells, a method and the calls. It returns every row and a verdict, and if the composition doesn't
work, it shows where it goes wrong.

## The words that ringers use

- A **row** is every bell sounding once, in some order, such as `214365`. Bell 1 is the highest.
  **Rounds** is the row in which they sound from highest to lowest, `123456`.
- A **change** is the step from one row to the next. Each bell keeps its **place** in the row, or swaps
  with a neighbor.
- A **method** is a pattern of changes that's rung again and again, and a **lead** is once through that
  pattern. It's written in **place notation**, which lists the places that are kept at each change.
- A **call**, such as a bob or a single, tells the band to ring other changes in place of a few of the
  method's. A lead with no call is **plain**.
- The **calling** says where the calls fall, either by the lead's number or by a **position**, which is
  where the call leaves a certain bell.
- A **composition** is a method with a calling, and a **touch** is the ringing that it gives. A **peal**
  is a touch of 5000 changes or more.
- **Spliced** has several methods, and its **order** says which one each lead is in.
- A composition in **parts** has the same calling several times over.

A composition works if it starts in rounds and **comes round** to rounds again, with no other row rung
twice. One that repeats a row is **false**. To **prove** a composition is to check that it works.

## Prove a touch from C

Build the library from the top of this project:

```sh
stet release bellproof.stet --lib c -o dist/c
```

This program proves a touch of Plain Bob Minor, a method for six bells, with a bob in each of the
first three leads.

```c
// first.c
#include <stdio.h>
#include <string.h>
#include "bellproof.h"

static bellproof_U8List text(const char *s) { return (bellproof_U8List){(uint8_t *)s, strlen(s), 0}; }

int main(void) {
  bellproof_Call bob = {.name = text("bob"), .notation = text("14")};
  bellproof_Composition touch = {
      .bells = 6,
      .method = text("x16x16x16,12"),
      .calls = {&bob, 1, 0},  // A list is its items, their number, and 0 if the memory is yours.
      .calling = text("bob@1 bob@2 bob@3"),
  };

  bellproof_Heap heap = {0};
  bellproof_ReportOrRefusal result;
  if (bellproof_TRY(&heap, result = bellproof_prove_composition(&touch)) == bellproof_RETURNED) {
    bool is_refused = result.kind == bellproof_ReportOrRefusal_failed;
    bellproof_Text words = is_refused ? result.failed.explanation : result.ok.explanation;
    printf("%.*s\n", (int)words.size, words.data);
  } else {
    puts("Stopped: the library couldn't finish.");
  }
  bellproof_free_heap(&heap);  // This frees the result.
}
```

Save it as first.c, and then build and run it:

```console
$ cc -O2 -Idist/c first.c dist/c/libbellproof.a -pthread -o dist/first
$ dist/first
Passes: it comes round after 36 changes, at change 12 of lead 3, with no row repeated.
```

`bellproof_prove_composition` is the only function that you need, and dist/c/bellproof.h describes its
types. It gives one of two answers:

- A **report**, in `result.ok`, has the rows, the calls, the verdict and an explanation in words. A
  composition that doesn't work gets a report too.
- A **refusal**, in `result.failed`, means that the composition makes no sense as it's written. It says
  which input is at fault, and why. For notation, an order or a calling, `at` is the byte where the
  fault is.

Your texts go in as bytes, which the library only reads. A byte that isn't part of a UTF-8 character
is refused like any other mistake, and quoted as `<0xD7>`. Text that comes back is always UTF-8.

Ship dist/c/bellproof.licenses.txt with your program, since the library has some of Unicode's tables
in it.

## Try compositions from the command line

`conduct` is a small C caller that prints the rows, and then the verdict. It takes the number of
bells, the method and the calling, and then options that define the calls. These are a touch that
passes, one that's false, and one that's refused:

```console
$ cc -O2 -Idist/c hosts/c/conduct.c dist/c/libbellproof.a -pthread -o dist/conduct
$ dist/conduct 6 x16x16x16,12 'bob@W bob@H bob@W bob@H' --call bob 14 --position W 6 5 --position H 6 6 | tail -3
  119  132465
  120  123456  bob
Passes: it comes round after 120 changes, at change 12 of lead 10, with no row repeated.
$ dist/conduct 6 x16x16x16,12 'bob@1 bob@3 bob@4 bob@5' --call bob 14 | tail -3
Fails: 136245 is rung twice.
First at row 24 (change 12 of lead 2), after bob in lead 1.
Again at row 60 (change 12 of lead 5), after bob in lead 1, bob in lead 3, bob in lead 4, bob in lead 5.
$ dist/conduct 6 x18x18x18,12 ''
In the method, at character 3: there's no place 8 on 6 bells.
```

For spliced, leave the method empty, and give an order with each lead's method. The name of the
method is printed beside the lead's first row.

```console
$ dist/conduct 6 '' '' --method Plain x16x16x16,12 --method Little x16x14,12 --order 'Plain Little' | tail -3
   32  123456
Passes: it comes round after 32 changes, at change 12 of lead 3, in Plain, with no row repeated.
Spliced: 24 Plain, 8 Little; 2 changes of method.
```

With `--parts`, the calling is one part's. This is Middleton's, a well-known peal of Cambridge Surprise
Major:

```console
$ dist/conduct 8 x38x14x1258x36x14x58x16x78,12 'bob@M bob@M bob@W bob@W bob@H bob@H bob@H' --parts 5 \
    --call bob 14 --position M 8 6 --position W 8 7 --position H 8 8 | tail -1
Passes: it comes round after 5600 changes, at change 32 of lead 175, with no row repeated.
```

`conduct` exits with 0 for a pass, 1 for a failure, 2 for a refusal and 3 for anything else, such as
running out of memory. With no arguments, it lists its options.

## Writing a composition

### The method

The method is one lead in place notation, on 2 to 33 bells. Leave out a cover bell, which rings last
in every row.

| Write | For |
|-|-|
| `1234567890ETABCDFGHJKLMNPQRSUVWYZ` | Places, in rising order and either case. The first and last place may be left out where they're implied, so on six bells `4` is `14` |
| `x` or `-` | All the bells swap in pairs, which needs an even number of them |
| `.` or a space | The gap between two changes that both have places |
| `x16x16x16,12` | Sections between commas, each mirrored about its last change |
| `&x16x16x16,+12` | `&` mirrors a section even with no commas, and `+` never mirrors it |

A change is refused if it leaves a bell with nobody to swap with, or if no bell moves.

### Calls

A call has a name, and changes that replace as many of the method's, so it never changes the length of
a lead. It finishes with the lead, as Plain Bob's `14` and Grandsire's `3.1` do, unless `starts_at`
gives the change where it begins. Stedman's calls fall at two points in the lead, so define one for
each.

The name of a call, a method or a position is one word, with no `@` and no control character (U+0000
to U+001F, or U+007F to U+009F). A position's name can't begin with a digit.

### The calling

The calling lists the calls in order, with spaces between them. Calls can't overlap. If the calling is
empty, every lead is plain. There are two ways to say where a call falls:

- `bob@4` is a bob that begins in lead 4. Leads count from 1, at the start of the touch or part.
- `bob@H` is a bob at a position, which is the next chance where it leaves a certain bell in a
  certain place. The letters differ with the number of bells, so you define each position. On eight
  bells, H is bell 8 in place 8. If plain leads would never bring a position up, the calling is refused.

The two may be mixed in any order, as in `bob@1 bob@H bob@6 bob@H`. A position's next chance is the
first one after the previous call, however that call was placed.

### Spliced

Spliced has named `methods` in place of the single method, and an `order` that names the method of
each lead, as in `Plain Plain Little`. Each lead is as long as its own method's. When the order runs
out it starts again, so write a part's methods once. Every lead of the order has to be begun before
rounds. A call can't fall in a lead that lacks its `starts_at` or, if it has none, is shorter than the
call.

### Parts

A composition may have from 1 to 1000 parts. The calling is then one part's, and is called that many
times. From C, set `.parts = {true, 5}`.

- With a single method, or an order of one word, a part ends with the lead in which its last call
  begins. With a longer order, a part is once through it, and every lead of every part has to be
  begun before rounds, even if the calling is empty.
- A lead's number counts from the start of its own part. A position is the first chance in its own
  part that comes after the previous call, so it may fall in a different lead of each.
- A call has to begin in its own part. It may run on into the next, but calls still can't overlap.
- A refusal in the calling names the part, as in `In the calling, in part 2, at "bob@W":`.
- The report lists the calls of every part, and its leads count from the start of the touch.

**A part of a single method can't end with plain leads.** The calling has no way to say that they're
there, so the next part begins straight after the last call's lead, and there's no warning. In Plain
Bob Minor, `bob@1` in 3 parts is three bobs running, and passes:

```console
$ dist/conduct 6 x16x16x16,12 bob@1 --parts 3 --call bob 14 | tail -1
Passes: it comes round after 36 changes, at change 12 of lead 3, with no row repeated.
```

To give a part its length, name the method in an order, once for each lead of the part. This is a bob
and three plain leads, three times, which is false:

```console
$ dist/conduct 6 '' bob@1 --parts 3 --call bob 14 \
    --method Plain x16x16x16,12 --order 'Plain Plain Plain Plain' | tail -3
Fails: it never comes round, and 162453 is rung twice.
First at row 108 (change 12 of lead 9, in Plain), after bob in lead 1, bob in lead 5, bob in lead 9.
Again at row 168 (change 12 of lead 14, in Plain), after bob in lead 1, bob in lead 5, bob in lead 9.
```

## The verdicts

A composition has no stated length. After the last call, the method or the order goes on. The rows
stop as soon as rounds or any other row comes up again, even partway through a lead or a call, so only
the first fault is shown. A call counts as made, and a lead as begun, once its first change is rung.

| Verdict | What it means | What the report points to |
|-|-|-|
| `passes` | It came round with every call made, every lead of the order begun in every part, and no other row repeated. | There's no fault to show. |
| `repeats` | A row came up twice. | It gives both appearances of the row, and the calls before each. |
| `never_comes_round` | A row came up twice, and with no calls left, the rows between would go on forever. | It gives the same as for `repeats`. |
| `rounds_too_soon` | It came round with calls still to be made, or with leads of the order not yet begun in some part. | It gives that row, the calls before and after it, the leads left in its part, and any later parts. |

For spliced, whatever the verdict, the report's `splicing` has each lead that was begun with its first
row, the changes rung in each method, and the changes of method. It gives a method as an index into
the composition's `methods`. A row belongs to the lead whose change made it, even if that was a call's.

## Time and memory

A peal takes a few milliseconds. Time and memory keep in step with the number of rows, and with the
size of the text once any parts are written out. Two jobs in spliced can take longer for a longer
order, since they may go through all of it. Those are finding a position, and telling a loop from a
repeat.

Every row is kept, and the library sets no limit of its own, so a short text can ask for a lot:

| Composition | Time | Memory |
|-|-|-|
| All 3,628,800 rows of ten bells, written as one lead | About 4 seconds | 1.1 GB |
| Ten thousand calls in 1000 parts | About 8 seconds | Over 3 GB |

### Carrying on after memory runs out

Set `heap.limit` to cap the memory, and call the library inside `bellproof_TRY`. Outside it, a lack of
memory ends the whole program. This program proves three compositions in turn, and carries on after
the second runs out of memory.

```c
// carry_on.c
#include <stdio.h>
#include <string.h>
#include "bellproof.h"

static bellproof_U8List text(const char *s) { return (bellproof_U8List){(uint8_t *)s, strlen(s), 0}; }

static void prove(const bellproof_Composition *composition) {
  // Each composition gets a new heap, since one that's been freed can't be used as it is.
  bellproof_Heap heap = {.limit = 1048576};
  bellproof_ReportOrRefusal result;
  bellproof_TryStatus status = bellproof_TRY(&heap, result = bellproof_prove_composition(composition));
  if (status == bellproof_RETURNED) {
    // result.ok also has the rows, the calls, the verdict and any splicing as data.
    bool is_refused = result.kind == bellproof_ReportOrRefusal_failed;
    bellproof_Text words = is_refused ? result.failed.explanation : result.ok.explanation;
    printf("%.*s\n", (int)words.size, words.data);
  } else if (status == bellproof_OUT_OF_MEMORY) {
    puts("Stopped: there isn't enough memory to prove it.");
  } else {
    printf("Stopped: the call gave status %d.\n", (int)status);
  }
  bellproof_free_heap(&heap);  // This frees the result.
}

int main(void) {
  bellproof_Call bob = {.name = text("bob"), .notation = text("14")};
  bellproof_Composition touch = {
      .bells = 6, .method = text("x16x16x16,12"), .calls = {&bob, 1, 0}, .calling = text("bob@1 bob@2 bob@3")};

  // Ten thousand bobs at Home, in each of a thousand parts.
  static char homes[6 * 10000 + 1];
  for (int i = 0; i < 10000; i++) memcpy(homes + 6 * i, "bob@H ", 6);
  bellproof_Position home = {.name = text("H"), .bell = 8, .place = 8};
  bellproof_Composition huge = {
      .bells = 8, .method = text("x38x14x1258x36x14x58x16x78,12"), .calls = {&bob, 1, 0},
      .positions = {&home, 1, 0}, .calling = text(homes), .parts = {true, 1000}};

  prove(&touch);
  prove(&huge);
  prove(&touch);
}
```

```console
$ cc -O2 -Idist/c carry_on.c dist/c/libbellproof.a -pthread -o dist/carry_on
$ dist/carry_on
Passes: it comes round after 36 changes, at change 12 of lead 3, with no row repeated.
Stopped: there isn't enough memory to prove it.
Passes: it comes round after 36 changes, at change 12 of lead 3, with no row repeated.
```

**To use a heap again,** free it and then start it afresh, with its limit, as in
`heap = (bellproof_Heap){.limit = 1048576};`. Until then, a heap that's been freed, or whose call
stopped, makes no more calls, and `bellproof_TRY` gives `bellproof_HEAP_LOST`. Finish with a result
first, since freeing its heap frees it too, and so does a later call that stops in the same heap.

Go by the status that `bellproof_TRY` gives. After `bellproof_HEAP_LOST` or `bellproof_HEAP_BUSY`,
`bellproof_stopped()` is NULL, or else the reason that some earlier call stopped.

## What's proved

The library is written in Stet, whose compiler proves claims about the code for every input. So here
"proved" is said of the library, and not of one composition.

### What a conductor relies on

These hold for every composition that isn't refused, spliced or not, and in parts or not.

- **A composition that passes works.** Its rows start and end in rounds, and no other row is repeated.
- **One that works passes.** It passes just when rounds comes up before any other
  repeat, even partway through a lead, with every call begun. If the order has two or more words, every
  lead of every part has to be begun too.
- **The rows are the ones that were written.** Each lead is in its own method, except where a call's
  changes replace it. That covers every symbol, implied places and mirroring, on 2 to 33 bells, and
  what's written never has two meanings.
- **The calls fall where they were written.** Each is in the lead that's named, or at the first chance
  where it would leave the position's bell in its place. That's so however leads and positions are
  mixed, and however far off they are.
- **The rows can be rung.** Every bell sounds once in each row, and never moves more than one place at
  a time.
- **A failure shows where it went wrong.** It points to the two appearances of the first row to repeat,
  or to the early rounds, with the right lead, change and calls before.

### Refusals

- Whatever bytes the texts hold, proving a composition comes to an end and never panics. It gives a
  report, or a refusal whose explanation isn't empty.
- A composition is refused just when it breaks a rule of writing that's given above or in NOTES.md, and
  never for being false. A call at a position is refused only if plain leads would never bring that
  position up in its own part, or it's too far off to count.
- A refusal names the first input that's at fault. In a calling, `at` is the first word that can't be
  called, going part by part, and in an order, it's the first that names no method. In notation, it's a
  symbol, a change or an empty section that really is wrong.

### Parts and spliced

These and the next list are also about compositions that aren't refused.

- Every part gets the whole calling, and each call begins in its own part. No two parts have calls in
  the same lead.
- With an empty calling, the parts don't change the rows. Nor do they change the verdict, unless there
  are two or more of them and the order has two or more words.
- Writing a composition out with no positions or parts gives the same rows and verdict. That's every
  call by the lead where it fell, and any order of two or more words once for each part.
- An order of one word gives the same rows, calls and verdict as that method alone.
- A report of spliced has just the leads that were begun, each with its method and first row, and the
  right number of changes of method. The methods' counts are right, and add up to the changes rung.

### Verdicts and their words

- A repeat is `never_comes_round` just when no call is left and the rows between would go on forever.
  The band would then never reach rounds, however long it rang.
- A failure's explanation says in words where it went wrong, with the kind of failure, any repeated row
  and any method's name. After early rounds, it lists just the calls that are left, the leads of that
  part of the order that were never begun, and the later parts of the order.
- A pass's explanation gives its length, and for spliced, it ends with the methods' counts.
- No name that the composition defines has a control character.

### Where the proofs stop

- The proofs stop at the C boundary. They assume that memory lasts, and say nothing of how long the
  library takes.
- A pass doesn't mean that the last call or the last lead was finished, only that it was begun.
- The claims are in bellproof.stet, touch.stet and proved.stet. They take the meaning of what's written
  from notation_spec.stet, order_spec.stet and composition_spec.stet, which share no code with the
  readers, and the wording of a report from report_spec.stet.

## What's only tested

- The words of a refusal are only tested, including the part that it names and how it quotes a stray
  byte. So is the rule that it gives the first fault when one piece of notation has several.
- Only tests check that a whole explanation has no control character, apart from the breaks between
  its lines, and that it says nothing more than is given above.
- The lead, change and method that a pass gives after its length are only tested.
- Only tests check that time and memory keep in step with the text, with any parts written out.
- The C interface, calls from several threads, using a heap again, `conduct` and the examples above
  are only tested.

The tests also check the proofs' idea of ringing against well-known methods, extents and a peal, and
against a slow ringer. That's compared with the whole report on generated compositions of 2 to 33
bells, with up to four methods, twelve kinds of call, dozens of calls and five parts, in each style of
notation.
