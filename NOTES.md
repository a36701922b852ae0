# Notes

## Rules that must always hold
1. No water appears or vanishes. Each day ends with what it began with, plus the inflow, less the
   release, the losses and the withdrawals, and the next day begins with just that.
2. The reservoir never holds more than its capacity, and never lets out water that it doesn't have.
3. Every limit of every rule that applies is counted. A rule never gives way to a lower one, and a
   lower rule can only narrow what higher ones allow.
4. A rule that can't be met gets the nearest permitted flow, and I'm told of it. I'm never told of
   a conflict for a rule that was met. A conflict's cause is the reservoir or the earlier limit that
   put that end of the range where it is, and never a limit that narrowed nothing.
5. The rule that's shown as deciding a day is one whose own limit is that day's release, before
   rounding. `(preferred)` is shown just when that reached no limit.
6. Values that depend on each other in a circle are refused before the run, unless the circle goes
   through an earlier day.
7. Every number is mine. If one is missing or can't be worked out, the run stops and says where,
   and doesn't guess.
8. A day's spill is never negative or more than its release, and it's 0 on any day that `(full)`
   didn't decide.
9. Neither ramp starts from water that only spilled, however long the flood lasts.
10. A withdrawal gets between 0 and what it asked for. I'm told just when it's short, and it's never
    short on a day when water spills.
11. A withdrawal never takes water that a higher withdrawal could have had, or that higher rules have
    settled on releasing.
12. Only the release is rounded to the `release_step`, and it's moved by less than a whole step. It
    isn't moved at all if it's already a multiple, or if there's no step.
13. Within one expression, reordering a product's factors and divisors never changes its value.

## Other rules

### Decisions and conflicts
- If several limits on one side are the same, the reservoir's own decides, or else the highest
  rule's. If there's no conflict, and the preferred flow sits on both an upper and a lower limit, the
  upper one decides.
- A rule that wasn't met itself can be the cause of a lower rule's conflict, if it moved that end of
  the range. When a withdrawal drains the lake, a rule's conflict may be put down to the empty
  reservoir, even if a higher rule would have held it back anyway.
- A rule that misses several limits has a conflict for each, but is listed once under `unmet`.

### Working out a day
- Every `let`, every loss and the `prefer` are worked out every day, whether or not they matter. A
  rule's limits are only worked out when it applies, and `if`, `and` and `or` skip what they don't need.
- A run that stops prints no results. `explain` still works for the days before it.
- A result that's too large is pointed at by the operator that's worked out last.
- `check` counts only the rules, and `explain` has no row for a withdrawal among the limits.

### Rounding
- In means, lookups and volumes, a tie at the sixth place goes away from 0.
- A ramp's amount is rounded to 6 places before it's held against the `release_step`, and before it's
  added to where the ramp starts, or taken from that.
- On a day that just fills or empties the reservoir, the release's volume makes that exact. It can be
  off by a day of 0.000001 of flow, so a release of 0 may have a trace of volume, with no conflict.
- The volume of a loss or a withdrawal is the difference that it makes to the rounded volume of the
  day's water, with gains counted first. So roundings never pile up, but the same flow's volume can
  differ in the last place from day to day. One that empties the reservoir has just what was left.
- The storage and an `above` are both rounded up to make flows. So a withdrawal can stop short of its
  intake, or pass it, by a day of 0.000001 of flow.
- The volume that a withdrawal asked for is the one that it got, on any day when it wasn't short. A
  total of more than about 1e32 is shown as `too large`.

### Reading the files
- Both files have to be UTF-8, and may begin with a byte-order mark.
- The inflows' column names ignore case and surrounding spaces, and other columns are ignored.
- A number with more than 6 places is refused in the rules. In the inflows it's rounded, and a note
  on standard error says how many were. One that's rounded to a mark for a missing reading, such as
  -998.9999999, is refused as that mark.
- Two rules can't share a priority or a name, but a loss or a `let` may share its name with a rule.
- A withdrawal's parts come in the order `when`, `take`, `above`.
- A ramp's amount counts as a plain number even in brackets, and a plain one that's below the step is
  refused even if its rule never applies.
- A `before end_storage` needn't equal the `start_storage`. A `before` has no range but those in
  README.md, so `before month = 13` is accepted.
- A comma between a number and three digits, as in `max(0,100)`, is refused, since it may be a
  thousands separator. A space after the comma mends it.
- A comment ends at LF or CR LF. One with text after any other line break, such as CR alone, is
  refused, since that text may be a rule.
- `feb 29` can't be written in a curve or a season.
- An expression can have 1,000 levels. It's the first itself, and each bracket, argument, part of an
  `if` and operand after an operator is one deeper.
