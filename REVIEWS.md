# Reviews

## 2027-01-07, of e6e8177 (after parts)

**No bug found.** All of this went through the C interface of a release build.

- 180,000 random compositions, against a ringer written separately for this review. They had 2 to 33
  bells, one method or spliced, parts, leads mixed with positions, and damaged text. All 63,000
  reports agreed in rows, calls, verdict and every word. The refusals agreed in the input, the part,
  and `at` in a calling or an order. I read a sample of each kind for its words.
- Known answers: Middleton's, 720s of Plain Bob and Cambridge, 120s of Grandsire and Stedman, a touch
  of Maximus, and README.md's examples.
- Stray bytes, a byte order mark, pasted dashes, and lead numbers on both sides of the 2^56 limit.
- 5,000 values of `heap.limit`, each of which gave the whole report or stopped cleanly. Valgrind found
  nothing in 3,000 compositions, or in 200 runs with a limit.
- Time for 40,320 rows on 8 and 33 bells, long orders, and 1000 parts.

### For the owner to decide
These all follow README.md or NOTES.md, but could hurt a conductor. Unless it says otherwise, each is
on 6 bells, `Plain` is `x16x16x16,12`, `Little` is `x16x14,12`, `bob` is `14` and `W` is bell 6 in place 5.

1. **Spliced can pass without ringing all its parts.** The order `Plain Little Plain Little`, called
   `bob@1 bob@2` in 2 parts, passes at the end of lead 6 of its 8. With all eight leads and four calls
   written out, it's `rounds_too_soon`. With no calls, `Plain Plain Little` in 7 parts passes after one
   part. Only the length shows that anything's missing. The ticket on parts asks for both answers, but
   should a pass say that leads of its parts were left?
2. **An order of one word doesn't follow the ticket on parts.** The order `Plain`, called `bob@W` in 3
   parts, passes after 180 changes. The ticket makes a part one lead here, and so would refuse it.
   This is the open question in NOTES.md.
3. **A touch can pass though its last call changed nothing.** In Plain, with `bob` as `12.14` starting
   at change 12, `bob@5` passes as the plain course. Rounds comes up before the `14`, and the call
   counts as made.
4. **A peal on fewer than seven bells can't pass,** since no row may be rung twice. Two true 720s of
   Cambridge (`x36x14x12x36x14x56,12`, with `bob@W bob@H bob@W` in 6 parts and `H` as bell 6 in place
   6) come round too soon at row 720. SPEC.md asks for that.
5. **A short text can take gigabytes,** unless the simulator sets `heap.limit`, which neither `conduct`
   nor README.md's example does. 40 KB of calling (10,000 calls) in 1000 parts took 6 s and 3 GB, for
   a touch of 180 changes. No real composition comes near that.
