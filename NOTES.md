# Notes

## Open questions
None.

## Rules that must always hold
1. A composition that passes starts and ends in rounds, and repeats no other row.
2. A composition that comes round with all its calls made and no row repeated passes, even if rounds
   arrives partway through a lead. But where the order has two or more words, every lead of every
   part has to be begun first, even with an empty calling. Otherwise it's `rounds_too_soon`.
3. The rows are the ones that the band would ring: each lead in its own method, except where a call
   replaces its changes.
4. Every bell sounds once in every row, and never moves more than one place at a time.
5. A failure shows where it went wrong: both appearances of a repeated row, and the calls before
   each.
6. Notation that makes no sense for that many bells is refused with an explanation, and never
   guessed at.
7. A composition that makes sense is never refused, even if it turns out to be false. One that has a
   control character in a name, U+0000 to U+001F or U+007F to U+009F, doesn't make sense.
8. A calling that isn't refused gives the same rows and verdict as that calling with each position
   replaced by the lead where it fell. One in parts has to be written out for that, as in rule 12,
   since a position may fall in a different lead of each part.
9. Whatever bytes its texts hold, a composition gets a report or a refusal with an explanation, so
   long as memory lasts. Text that comes back is always UTF-8.
10. In spliced, the methods' counts are right, and add up to the changes rung.
11. An order of one word gives the same rows, calls and verdict as that method alone, in parts or not.
12. A composition in parts that isn't refused gives the same rows and verdict as one without parts
    that has all its calls written out by the leads where they fell, and any order of two or more
    words written out once for each part.
13. A composition that gives no parts gets the answer that it got before there were parts, word for word.
    The one exception is that a name with a control character is refused.
14. No explanation has a control character in it, apart from the breaks between its own lines.

## Other rules
- After the last call, the method or the order goes on. A composition has no stated length.
- Rounds with calls still to be made fails. If leads of the order are left too, the explanation lists
  the calls first.
- "Still to be rung:" lists the leads left in the part where it came round, and then any later parts
  by number alone, as "part 3" or "parts 2 to 7". Two parts are "parts 2 to 3".
- The rows stop at the first repeat, so only the first fault is shown.
- No row may be rung twice, however few the bells. So each extent of a peal of Minor is proved by itself.
- A call is made once its first change is rung, even if that's the same as the method's. So a touch
  may pass without reaching its last call's position.
- Every section of notation needs at least one change.
- A refusal gives only the first mistake, looking at the bells, the single method, the named
  methods, the order, the calls, the positions, the parts and the calling, in that order.
- A refusal writes a character that can't be seen, such as a no-break space, as `<U+00A0>`.
- A byte that isn't part of a UTF-8 character takes its turn among the other mistakes. In notation,
  `at` is that byte. In the order or the calling, it's the start of the word. For a name, it's none.
- Every named method, call and position is checked, even one that isn't used.
- Names are single words of UTF-8 without an @ or a control character, and their case matters. A
  position's can't begin with a digit. A method's may be the same as a call's or a position's.
- A control character is only blamed if there's nothing else wrong with the name's own text. It comes
  after any mistake in that method's or call's notation, and before any other, with no `at`.
- A tab or a line break counts as a space, in notation, names, the order and the calling.
- Named methods, or an order with a word in it, make a composition spliced. It's then refused, with
  no `at`, if it has no order, or if its single method has anything in it, even a space.
- A call fits a lead that has its `starts_at` or, without one, is at least as long as the call. It has
  to fit some lead of the order, so a method that's named but not in the order doesn't help.
- A call that's numbered into a lead that it doesn't fit is refused. A position passes over that lead.
- A lead is begun once its first change is rung, even if that's a call's. A call's changes count to
  the leads that they fall in.
- Only rounds has to wait for every lead of every part. A touch can be `never_comes_round` with some
  not yet begun, if they'd keep it in the same loop.
- Calls can't overlap. Several may fall in one lead, and one with `starts_at` may run into the next,
  whatever its method.
- A call never changes the length of a lead.
- A position is judged at the row just after the call's last change. If plain leads would never
  bring it up, the calling is refused.
- A position that falls after the touch has stopped is found as if the band had rung on. That's done
  at once, however far off the call before it is.
- A touch that `repeats` may never come round either. `never_comes_round` is only for a loop that
  runs from one appearance of the first repeated row to the other.
- A number of parts that isn't from 1 to 1000 is refused with no `at`, even if the calling is empty.
- One part isn't the same as none. A refusal in the calling names part 1, and if the order has several
  leads, every call has to begin the first time through it.
- A refusal in the calling is for the first word that can't be called, going part by part. `at` is
  that word's start in the calling as it's written. Any lead that it names is numbered as written too.
- Every part has to be callable, even one that falls after the touch has stopped.
- An order of one word has a single method's parts, which end with the lead in which their last call
  begins. Rounds only waits for their calls, so with an empty calling they change nothing.
- With a longer order, rounds may come partway through the last lead of the last part, or after it.
- A call with 2^56 or more changes before it is refused as too far off to count.
