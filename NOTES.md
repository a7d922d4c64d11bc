# Notes

## Rules that must always hold

1. My report computes what it did before: expanding each substituted name gives the same
   normalized formula as the one I wrote.
2. A formula with a different filter, time window, kind of division or constant is never replaced.
3. Where matches nest, I get the largest one. If I didn't choose its metric, all of it stays.
4. Everything around a replacement stays exact, byte for byte, and none of my comments is lost.
5. A formula that's one filter or constant away from a metric is left, and I'm told what differs,
   unless I've accepted it or chosen only other metrics.
6. A report is never half written. A dry run, or a mistake in the report, leaves it untouched.
7. A second run changes nothing.
8. A read-only report is never changed.
9. A copy loses its name only to a match at least as large, and never to a near miss that holds just
   a part of it.
10. Accepting hides only what I accepted: a near miss that reaches outside it, or is in a report that
    it doesn't cover, is still noted.
11. A check writes nothing, and exits 0 only if a real run with the same `--only` would change
    nothing and note nothing.
12. With `--only`, no name of a metric that I didn't choose is put into my report.
13. If a run without `--only` succeeds and prints no note, a check straight afterwards passes.

## Other rules

These add to SPEC.md and README.md. A *chain* is a sum, a product, an `and` or an `or`.

### Formulas

- Names are ASCII letters, digits, `_` and `.`, and files are UTF-8. A metric or an alias is defined
  once, above its uses. In `let a = a * 2`, the second `a` is a column.
- A formula is refused if it's nested about 150 deep, or expands to more than 2^63 parts.
- Arithmetic is taken to be exact, so `1` is `1.0`, and floating-point rounding is ignored.

### Copies

- A metric that's only constants, or a lone column, is never substituted, but it can be named,
  chosen or accepted. If two metrics have one formula, its copies and notes are the first one's.
- Parentheses, aliases and divisors are never split up to make a match, and such a copy gets no
  note. So `(fees + x) + taxes` stays, and `a / (b * c)` isn't `a / b / c`. Nor are `c not in (…)`
  and `c is not null` searched for `c in (…)` and `c is null`, though `not c in (…)` is.
- A name takes the place of its copy's first term. Parentheses around the copy stay, and so does an
  alias that's no longer used. A comment inside it is kept after the name. One after a removed term
  stays where it is, even if it's then beside another term.

### Minus signs

- Terms may match with all their signs flipped, so `x - fees - taxes` becomes `x - [costs]`. An
  accepted formula may too, as in `-0.25 * [revenue]`, but a minus sign outside parentheses isn't
  part of it. Flipped terms get no note for a hidden constant or a kind of division, as in
  `x - (fees + 5) - taxes`, `-(100 * a) / b`, `-a / b` and `100 * -a / b`.
- `-(a + b)` is `-a - b` only among the terms of a longer sum. A whole `-fees - taxes` is neither a
  copy nor a near miss of `fees + taxes` or `-(fees + taxes)`. Nor is `a / -b` of `-a / b`.
- A factor's sign belongs to the whole product, and not to its constant. So `sum(a * -3)` and
  `sum(a * -2)` get no note for `sum(a * 2)`. `a * 3` is almost the negation of `a * -2`, and its
  note says `3` instead of `2`.
- A subtracted term gets the names, notes and acceptances that it would get at the front with its
  minus sign. With `metric refunds = -sum(refund)`, `x - sum(refund) / 100` becomes
  `x + [refunds] / 100`, even if `sum(refund)` is a metric too. A subtracted product also keeps the
  notes that it gets without the sign, as `x - a / b` does for `safe_divide(a, b)` (rule 5).

### Near misses

- A noted near miss stays as it was written, with any copy inside it. It gets a note for each metric
  that it misses, and no note is ever written into the report.
- A name and the terms beside it may be a near miss of another metric, as `100 * [revenue]` is of
  `0.3 * [revenue]`. If the run's own name brings that about, the name stays and the note is printed.
- A missing constant, or a missing or wholly different condition, is only noted for a whole chain or
  call, and not for some of a longer chain's terms. One term of a two-term metric is only noted if
  it's all of a `where`, or is all of a `show` and isn't a lone column, and never if it's a metric.
- An extra constant is noted where the name can't go beside it, as in `sum(0.7 * amount)`. One that's
  hidden in an alias, a metric's name or parentheses gets the same note among other terms, as in
  `fx * (100 * a) / b` for `a / b`.
- Another kind of division is noted among more factors too, so `100 * a / b` is almost
  `safe_divide(a, b)`. But `(100 * a) / b` and `div(100 * a, b)` aren't.
- A metric that is a filter has near misses wherever a filter can stand. The two need a condition in
  common, or must compare the same things, as `spend >= 1000` and `spend > 1000` do. So by itself,
  `is not null` isn't almost `is null`, `not in` or `=` isn't almost `in`, and `if(is_test, a, 0)`
  isn't almost `if(not is_test, a, 0)`. An `or` in place of an `and` gets no note.
- Alternatives that are added to several conditions together, or missing from them, are one changed
  filter, as in `a and b or c` for `a and b`. Where a filter metric's name fits, it's put in. Among
  more conditions, that's noted for one group of a filter metric's conditions, and not for two.

### Matches that compete

- The largest match has the most columns, constants and calls once it's expanded. Among a chain's
  terms, a near miss's extra constant doesn't count. In a tie, a copy beats a near miss, a plain copy
  beats a negated one, and then the first in the catalog wins. So with `0.3 * gross` and then
  `div(gross, days)`, `100 * gross / days` is only noted for the first.
- If different terms of a chain could each make a near miss of one metric, the one with the largest
  differing part is noted, and then the one whose note comes first in the alphabet. One that would
  take part of a copy is passed over, but one that holds all of a smaller copy wins (rule 9).
- Where terms repeat, a spare one takes nothing out of what holds it. So `fees + taxes + fees + 600`
  is left as almost `[costs] + 500`. With `0.25 * gross * x` accepted, `0.25 * gross * x * gross`
  gets no note, but a whole second `0.25 * gross` does.
- A near miss may have a condition that it can do without. For the metric `a and f(2) and b`, the
  `f(2)` in `f(2) and (a and f(3)) and b and x and y` is one. It never takes the near miss out of an
  accepted formula. It's let go if an `accept` covers the report, or if it isn't just written twice
  and the near miss would split a copy without it (rule 9). Otherwise it's left with the near miss,
  and the note may point at it.

### Acceptances

- A metric's negation, such as `-[revenue]`, may be accepted. A `let` is judged by its own formula,
  and a report with several titles is covered by an `accept` that names any of them.
- Where a copy needs some of the accepted terms and others too, the copy wins, and the acceptance
  doesn't apply. That's only so if the copy gets its name, and not if it loses to another copy or is
  held by a noted near miss.
- Accepted formulas may share terms with each other, or overlap a noted near miss, and each still
  applies. Each is listed even if it hides no note, and lines for one place are in the catalog's order.

### `--only`

- The notes are a full run's, so a chosen metric gets one that only another metric's name would bring
  about. Where a chain repeats a term, the chosen names can also bring about a copy that a full run
  wouldn't, and it's named in the same run (rule 7). Each run goes by the report as it then is, so
  choosing the metrics one by one can end differently from one full run, such as with a note in place
  of a name.

### Files

- In a folder, hidden names and symbolic links are passed over. If part of it can't be listed, none
  of it is done. A check passes on a folder that has no reports.
- A report that someone edits or makes read-only during a run is refused, unless that comes in the
  instant between the last look and the save.
- A report is saved as a new file with the old one's mode, so another hard link keeps the old text.

### Output

- A line points at the first of its terms, and after a subtracted term's `-`, in the report as it was
  before the run. A byte-order mark counts as a column, and a CR without an LF isn't a new line.
- A note quotes at most 200 bytes of a formula. Where it sets two long ones side by side, `…` stands
  for what they share, and the rest gets up to 2,000.
- Control characters are printed as U+FFFD, apart from a diff's tabs and line ends.
- A report that's named twice has its findings printed and counted twice in a check or a dry run. One
  that couldn't be saved has none printed or counted, so an `accept` that applies only there is
  listed as unused.
