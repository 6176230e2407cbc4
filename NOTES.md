# Notes

## Rules that must always hold
1. A composition that passes starts and ends in rounds, and repeats no other row.
2. A composition that comes round with all its calls made, and no row repeated, passes, even if
   rounds arrives partway through a lead.
3. The rows are the ones that the band would ring: the method's changes, except where a call
   replaces them.
4. Every bell sounds once in every row, and never moves more than one place at a time.
5. A failure shows where it went wrong: both appearances of a repeated row, and the calls before
   each.
6. Notation that makes no sense for that many bells is refused with an explanation, and never
   guessed at.
7. A composition that makes sense is never refused, even if it turns out to be false.
8. A calling that isn't refused gives the same rows and verdict as that calling with each position
   replaced by the lead where it fell.
9. Whatever bytes its texts hold, a composition gets a report or a refusal with an explanation, so
   long as memory lasts. Text that comes back is always UTF-8.

## Other rules
- After the last call, the method goes on. A composition has no stated length.
- Rounds with calls still to be made fails.
- The rows stop at the first repeat, so only the first fault is shown.
- No row may be rung twice, however few the bells. So each extent of a peal of Minor is proved by itself.
- A call is made once its first change is rung, even if that's the same as the method's. So a touch
  may pass without reaching its last call's position.
- Every section of notation needs at least one change.
- A refusal gives only the first mistake, looking at the bells, the method, the calls, the positions
  and the calling, in that order.
- A refusal writes a character that can't be seen, such as a no-break space, as `<U+00A0>`.
- A byte that isn't part of a UTF-8 character takes its turn among the other mistakes. In notation,
  `at` is that byte. In the calling, it's the start of the word. For a name, it's none.
- Every call and position is checked, even one that the calling doesn't use.
- Names are single words of UTF-8 without an @, and their case matters. A position's can't begin
  with a digit.
- A tab or a line break counts as a space, in notation, names and the calling.
- A call's `starts_at` has to be one of the lead's changes. Without it, the call can't be longer than
  a lead.
- Calls can't overlap. Several may fall in one lead, and one with `starts_at` may run into the next.
- A call never changes the length of a lead.
- A position is judged at the row just after the call's last change. If plain leads would never
  bring it up, the calling is refused.
- A position that falls after the touch has stopped is found as if the band had rung on. That's done
  at once, however far off the call before it is.
- A touch that `repeats` may never come round either. `never_comes_round` is only for a loop that
  runs from one appearance of the first repeated row to the other.
- A call with 2^56 or more changes before it is refused as too far off to count.
