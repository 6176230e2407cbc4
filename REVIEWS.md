# Reviews

## 2027-01-07, of e6e8177 (after parts)

**No bug found.** All of this went through the C interface of a release build.

- 180,000 random compositions, against a ringer written separately for this review. They had 2 to 33
  bells, one method or spliced, parts, leads mixed with positions, and damaged text. All 63,000
  reports agreed in rows, calls, verdict and every word. The refusals agreed in the input, the part,
  and `at` in a calling or an order. I read a sample of each kind for its words.
- Known answers: Middleton's, 720s of Plain Bob and Cambridge, 120s of Grandsire and Stedman, a touch
  of Maximus, and README.md's examples.
- Stray bytes, a byte order mark, pasted dashes, and lead numbers on both sides of the 2^56 limit.
- 5,000 values of `heap.limit`, each of which gave the whole report or stopped cleanly. Valgrind found
  nothing in 3,000 compositions, or in 200 runs with a limit.
- Time for 40,320 rows on 8 and 33 bells, long orders, and 1000 parts.

### For the owner to decide
These all follow README.md or NOTES.md, but could hurt a conductor. Unless it says otherwise, each is
on 6 bells, `Plain` is `x16x16x16,12`, `Little` is `x16x14,12`, `bob` is `14` and `W` is bell 6 in place 5.

1. **Spliced can pass without ringing all its parts.** The order `Plain Little Plain Little`, called
   `bob@1 bob@2` in 2 parts, passes at the end of lead 6 of its 8. With all eight leads and four calls
   written out, it's `rounds_too_soon`. With no calls, `Plain Plain Little` in 7 parts passes after one
   part. Only the length shows that anything's missing. The ticket on parts asks for both answers, but
   should a pass say that leads of its parts were left?
2. **An order of one word doesn't follow the ticket on parts.** The order `Plain`, called `bob@W` in 3
   parts, passes after 180 changes. The ticket makes a part one lead here, and so would refuse it.
   This is the open question in NOTES.md.
3. **A touch can pass though its last call changed nothing.** In Plain, with `bob` as `12.14` starting
   at change 12, `bob@5` passes as the plain course. Rounds comes up before the `14`, and the call
   counts as made.
4. **A peal on fewer than seven bells can't pass,** since no row may be rung twice. Two true 720s of
   Cambridge (`x36x14x12x36x14x56,12`, with `bob@W bob@H bob@W` in 6 parts and `H` as bell 6 in place
   6) come round too soon at row 720. SPEC.md asks for that.
5. **A short text can take gigabytes,** unless the simulator sets `heap.limit`, which neither `conduct`
   nor README.md's example does. 40 KB of calling (10,000 calls) in 1000 parts took 6 s and 3 GB, for
   a touch of 180 changes. No real composition comes near that.

## 2027-01-07, of 9534567 (a second look at the same code)

**No bug found.** This looked where the review above didn't, again through C and a release build.

- Older versions. 100,000 random compositions got the same answer, word for word, as they did before
  parts (d43e291), and another 100,000 as they did before spliced (1c38085).
- The simulator's memory. 100,000 compositions were given from read-only memory, with a forbidden page
  just before or after each text, and with a `capacity` that wasn't 0. The input was taken away before
  the result was read. No answer changed, and dropping the results left nothing allocated.
- Each allocation failing in turn, for 1000 compositions. Every call stopped cleanly, with no leak.
- Eight threads sharing the same compositions, on 32 KB stacks, while some calls ran out of memory.
  All the answers agreed with one thread's. Helgrind found no race in a smaller run.
- README.md's example as C99, C11 and C++, with `-flto`, linked statically, and inside a shared object.
- Every calling of 120 changes of Plain Bob, Grandsire and Stedman Doubles, 1.6 million in all. The 4,
  10 and 15 that passed at that length were just those that a separate ringer found. Also touches of
  Triples, and plain courses of Caters and Cinques.
- Time for 362,880 rows with the moving bells at the front, middle or back of 33, for 200,000 names
  that are nearly alike, and for a million commas, gaps or zeros. The slowest took 2 s, for 77 MB.

### For the owner to decide
These are besides the five above, and none breaks SPEC.md, README.md or NOTES.md.

6. **A part of a single method loses any plain leads at its end.** In Plain Bob Minor, a bob and three
   plain leads, three times over, is false: `bob@1 bob@5 bob@9` never comes round. Written as `bob@1`
   in 3 parts, it passes, as a different touch of 36 changes. In the same way, the true 120 of Plain Bob
   Doubles `bob@1 bob@5 bob@9` (`5.1.5.1.5,125`, with `bob` as `145`) fails as `bob@1` in 3 parts. The
   ticket asks for this. Ending the part with a call that changes nothing works, as in `bob@1 plain@4`
   with `plain` as `125`, but README.md doesn't say so. Should a part be able to give its length?
7. **README.md's example crashes if its heap is used for a second composition.** After
   `bellproof_free_heap`, the next `bellproof_TRY` with that heap gives `bellproof_HEAP_LOST`.
   `bellproof_stopped()` is then NULL, so the example's `puts` is a segmentation fault. A simulator that
   keeps one heap, to set its `limit` once, would meet this. Zeroing the heap before each call works.
   It's how Stet's heaps behave, but README.md doesn't warn of it.
8. **Notation for fewer bells passes without a word.** Cambridge Minor, `x36x14x12x36x14x56,12`, given
   on 8 bells, passes after 120 changes, with 7 and 8 dodging behind throughout. So does a space for the
   comma: on 6 bells, `x16x16x16 12` passes after 28 changes, as a lead of seven. Both can be rung as
   they're written, so only the rows and the length show the slip.
9. **A report prints a name's control characters as they are,** though a refusal writes them as
   `<U+001B>`. A call whose name has an escape sequence in it sends that to the terminal.
10. **`conduct` crashes on about 18,000 options.** With an 8 MB stack, 15,000 `--method` options worked,
    and 18,000 gave a segmentation fault. The library itself took 200,000 methods, and no real
    composition comes near either number.
