# Notes

## Rules that must always hold

1. My report computes what it did before: expanding each substituted name gives the same
   normalized formula as the one I wrote.
2. A formula with a different filter, time window, kind of division or constant is never replaced.
3. Where matches nest, I get the largest one. If I didn't choose its metric, all of it stays.
4. Everything around a replacement stays exact, byte for byte, and none of my comments is lost.
5. A formula that's one filter or constant away from a metric is left, and I'm told what differs,
   unless I've accepted it or chosen only other metrics.
6. A report is never half written. A dry run, or a mistake in the report, leaves it untouched.
7. A second run changes nothing.
8. A read-only report is never changed.
9. A copy loses its name only to a match at least as large, and never to a near miss that holds just
   a part of it.
10. Accepting hides only what I accepted: a near miss that reaches outside it, or is in a report that
    it doesn't cover, is still noted.
11. A check writes nothing, and exits 0 only if a real run with the same `--only` would change
    nothing and note nothing.
12. With `--only`, no name of a metric that I didn't choose is put into my report.
13. If a run without `--only` succeeds and prints no note, a check straight afterwards passes.

## Other rules

- Reports and the catalog are in the format that README.md defines.
- A near miss's note is printed, with its line and column. It's never written into the report.
- A copy inside a noted near miss isn't replaced. All of the near miss stays as it was written.
- A metric with a filter or a constant added isn't a near miss of that metric if its name fits in, as
  in `[whale] and x`. Otherwise it's left with a note, as `sum(0.7 * amount)` and
  `(100 * [revenue]) / [players]` are.
- Terms that are noted by themselves for an extra constant in an alias, a metric's name or
  parentheses get the same note among other terms. With their signs flipped they get none in either
  place, as in `-(100 * revenue) / players` and `x - (fees + 5) - taxes`.
- One term of a two-term metric is a near miss only if it's all of a `where`, or is all of a `show`
  and isn't a lone column. A term that is itself a metric never is.
- `a / (b * c)` is neither a copy nor a near miss of `a / b / c`. Nor is `a / -b` of `-a / b`, or a
  whole `-(a + b)` of `-a - b`.
- A factor's sign belongs to the whole product, and not to its constant. So `sum(a * -3)` gets no
  note for `sum(a * 2)`, and nor does `sum(a * -2)`. `a * 3` is almost the negation of `a * -2`, and
  its note says `3` instead of `2`.
- A copy may be scattered among other terms of one sum, product, `and` or `or`. The name takes the
  place of its first term. If all its signs are flipped, `x - fees - taxes` becomes `x - [costs]`.
- A subtracted term gets the names, notes and acceptances that it would get at the front with its
  minus sign, and they point after the `-`. So `x - sum(refund) / 100` becomes `x + [refunds] / 100`,
  even if `sum(refund)` is a metric too. A subtracted product also keeps the notes that it gets
  without the sign, as `x - a / b` does for `safe_divide(a, b)` (rule 5).
- A whole sum isn't a copy of its negation, so `-fees - taxes` stays, even if `-(fees + taxes)` is a
  metric.
- Parentheses and aliases are never split up to make a match, so `(fees + x) + taxes` stays. A copy
  that can't be replaced gets no note.
- Parentheses around a copy stay, and so does an alias that's no longer used.
- A comment inside a replaced formula is kept after the name. One after a removed term stays where
  it is, even if it's then beside another term.
- The largest match has the most columns, constants and calls once it's expanded. In a tie, a copy
  beats a near miss, a plain copy beats a negated one, and then the first in the catalog wins. Where
  matches compete for a chain's terms, an extra constant doesn't count toward a near miss's size.
- Where terms repeat, a spare one doesn't take a copy out of a near miss that holds all of it. So
  `fees + taxes + fees + 600` is left as almost `[costs] + 500`.
- If different terms of one chain could each make a near miss of a metric, the one with the largest
  differing part is noted, and then the one whose note comes first in the alphabet. One that would
  take part of a copy is passed over. If it's only once a copy has its name that other terms make a
  near miss with it, the name stays, and the same run prints the note.
- A near miss of several metrics gets a note for each. A missing constant is only noted for a whole
  sum, product or call, and not for some of a longer one's terms.
- A wrong kind of division competes like any near miss, by size and then by the catalog's order.
  With `0.3 * gross` and then `div(gross, days)`, `100 * gross / days` is only noted for the first.
- `-a / b`, `100 * -a / b`, `(100 * a) / b` and `div(100 * a, b)` aren't almost `safe_divide(a, b)`.
- `or` in place of `and` gets no note. Nor does a wholly different condition in a call's argument,
  as in `if(is_test, a, 0)` for `if(not is_test, a, 0)`.
- `c not in (…)` and `c is not null` aren't searched for the metrics `c in (…)` and `c is null`,
  though `not c in (…)` is.
- A note on some of a chain's terms points at the first of them.
- A metric that is a filter has near misses wherever a filter can stand. The two need a condition in
  common, or must compare the same things, as `spend >= 1000` and `spend > 1000` do. A missing or
  wholly different condition is only noted for a whole `and` or `or`. By itself, `is not null` isn't
  almost `is null`, and `not in` or `=` isn't almost `in`.
- Alternatives that are added to several conditions together, or missing from them, are one changed
  filter: `a and b or c` instead of `a and b`. Where a filter metric's name fits, it's put in. Among
  more conditions, that's noted for one group of a filter metric's conditions, and not for two.
- An accepted formula is recognized with its signs flipped wherever a copy would be, as in
  `-0.25 * [revenue]` and `x - fees - taxes - 600`. A minus sign outside parentheses isn't part of it.
- Different accepted formulas may share terms, and then each applies. One that only overlaps a noted
  near miss still applies, and is listed. Lines for one place are in the catalog's order.
- Only a copy that gets its name takes terms from an accepted formula. One that loses to another
  copy, or is held by a noted near miss, doesn't.
- Where terms repeat, a spare one doesn't take a near miss out of an accepted formula. With
  `0.25 * gross * x` accepted, `0.25 * gross * x * gross` gets no note, but a whole second
  `0.25 * gross` does. Nor does a condition that the near miss could do without.
- An accepted formula is listed wherever it's recognized, even if it hides no note. So `unused` means
  that no report has it in the open.
- Accepting a metric's negation, such as `-[revenue]`, doesn't make a bad catalog. Nor does accepting
  a metric that's only constants or a lone column.
- A near miss may have a condition that it can do without. For the metric `a and f(2) and b`, the
  `f(2)` in `f(2) and (a and f(3)) and b and x and y` is one. It's let go if an `accept` covers the
  report, or if it isn't just written twice and the near miss would split a copy without it (rule 9).
  Otherwise it's left with the near miss, and the note may point at it.
- A report with several titles is covered by an `accept` that names any of them.
- A note quotes at most 200 bytes of a formula. Where it sets two long ones side by side, `…` stands
  for what they share, and the rest gets up to 2,000.
- Control characters are printed as U+FFFD, apart from a diff's tabs and line ends.
- A metric that's only constants, or a lone column, can be named but is never substituted.
- `--only revenue` doesn't name a copy of it inside another metric's copy or near miss (rules 3 and
  5). So `--check --only revenue` can pass while such a copy is there.
- `--only` takes any metric, even one that's never substituted. If two metrics have one formula, its
  copies and notes are the first one's, so choosing just the second finds nothing.
- Where a chain repeats a term, putting in just the chosen names can give a chosen metric a copy that
  a full run wouldn't. It's named in the same run (rule 7). The notes and `accepted` lines are still
  a full run's. So a chosen metric gets a note that only another metric's name would bring about.
- Each run goes by the report as it then is. So where copies compete for a chain's terms, choosing the
  metrics one by one can end differently from one full run, such as with a note in place of a name.
- Arithmetic is taken to be exact, so `1` is `1.0`, and floating-point rounding is ignored.
- A metric or an alias is defined once, above its uses. In `let a = a * 2`, the second is a column.
- Names are ASCII letters, digits, `_` and `.`. Files are UTF-8.
- A formula is refused if it's nested about 150 deep, or expands to more than 2^63 parts.
- In a folder, hidden names and symbolic links are passed over. If part of it can't be listed, none
  of it is done.
- A check passes on a folder that has no reports.
- A report that's named twice has its findings printed and counted twice in a check or a dry run.
- The search has no time limit.
- A report that someone edits or makes read-only during a run is refused, unless that comes in the
  instant between the last look and the save.
- A report that couldn't be saved has none of its findings printed or counted, so an `accept` that
  applies only there is listed as unused.
- A report is saved as a new file with the old one's mode, so another hard link keeps the old text.
- Lines and columns refer to the report as it was before the run. A byte-order mark counts as a
  column, and a CR without an LF doesn't count as a new line.
