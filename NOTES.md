# Notes

## Open questions
None.

## Rules that must always hold
1. A composition passes just when it starts and ends in rounds, repeats no other row, and has made all
   its calls. Rounds may arrive partway through a lead. But where the order has two or more words,
   every lead of every part has to be begun first, even with an empty calling. Otherwise it's
   `rounds_too_soon`.
2. The rows are the ones that the band would ring: each lead in its own method, except where a call
   replaces its changes.
3. Every bell sounds once in every row, and never moves more than one place at a time.
4. A failure shows where it went wrong: both appearances of a repeated row, and the calls before
   each.
5. Whatever bytes its texts hold, a composition gets a report if it makes sense, even if it turns out
   to be false, and otherwise a refusal with an explanation, so long as memory lasts. Notation that
   makes no sense for that many bells is never guessed at. A name with a control character, U+0000 to
   U+001F or U+007F to U+009F, makes no sense.
6. Text that comes back is always UTF-8, and no explanation has a control character in it, apart from
   the breaks between its own lines.
7. A composition that isn't refused gives the same rows and verdict when it's written out with no
   positions or parts. That's every call by the lead where it fell, and any order of two or more words
   once for each part.
8. An order of one word gives the same rows, calls and verdict as that method alone, in parts or not.
9. In spliced, the methods' counts are right, and add up to the changes rung.

## Other rules

### Verdicts
- No row may be rung twice, however few the bells. So each extent of a peal of Minor is proved by itself.
- A call counts as made even if the only change of it that was rung is the same as the method's. A
  touch may pass without reaching its last call's position.
- After early rounds, the explanation lists the calls that are left, and then the leads. "Still to be
  rung:" gives later parts by number alone, as "part 3", "parts 2 to 3" or "parts 2 to 7".
- Only rounds has to wait for every lead of every part, and it may come after the last of them. A touch
  can be `never_comes_round` with some not yet begun, if they'd keep it in the same loop.
- A touch that `repeats` may never come round either. `never_comes_round` is only for a loop that
  runs from one appearance of the first repeated row to the other.

### Calls and positions
- A call has to fit some lead of the order, so a method that's named but not in the order doesn't help.
  One that's numbered into a lead that it doesn't fit is refused, and a position passes over that lead.
- Several calls may fall in one lead, and one with `starts_at` may run into the next, whatever its
  method.
- A position is judged at the row just after the call's last change.
- Every call of every part has to be callable, even after the touch has stopped. A position there is
  found as if the band had rung on, and at once, however far off the call before it is.
- A call with 2^56 or more changes before it is refused as too far off to count.
- One part isn't the same as none. A refusal in the calling names part 1, and if the order has several
  leads, every call has to begin the first time through it.

### Refusals
- A refusal gives only the first mistake, looking at the bells, the single method, the named
  methods, the order, the calls, the positions, the parts and the calling, in that order.
- Every named method, call and position is checked, even one that isn't used, and so is the number of
  parts, even if the calling is empty.
- Every section of notation needs at least one change.
- A name's case matters. Two methods, two calls or two positions can't share one, but different kinds
  of thing can.
- A tab or a line break counts as a space, in notation, names, the order and the calling.
- Named methods, or an order with a word in it, make a composition spliced. It's then refused, with
  no `at`, if it has no order, or if its single method has anything in it, even a space.
- A byte that isn't part of a UTF-8 character takes its turn among the other mistakes.
- A control character is only blamed if there's nothing else wrong with the name's own text. It comes
  after any mistake in that method's or call's notation, and before any other.
- In notation, a stray byte's `at` is that byte. In the order or the calling, `at` is always the start
  of the word, as it's written. A mistake in a name or in the number of parts has no `at`.
- A refusal in a part numbers any lead that it names as the calling does, from the start of the part.
- A refusal writes a character that can't be seen, such as a no-break space, as `<U+00A0>`.
