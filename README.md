# submetric

Finds hand-copied formulas in report definitions, and replaces them with the names of official
metrics. It sees through local aliases and reordered terms. A formula that just misses a metric is
left as it is, and you get a note that says what differs, unless the catalog accepts it.

## Run it

    stet build
    tmp/main --catalog example/official.metrics --dry-run example

That prints these findings, and then the changes as a diff:

    example/store.report:4:13: replaced with [revenue]
    example/store.report:6:19: replaced with [revenue_per_player]
    example/store.report:7:19: replaced with [net_revenue]
    example/store.report:8:19: note: this is almost [store_fee], but it has the constant `0.25` instead of `0.3`
    example/store.report:9:19: note: this is almost [revenue_per_player], but it lacks the filter `not is_test`

**Without `--dry-run`, the reports are changed in place.** Name any number of reports, or folders to
search for `*.report`. The exit code is 0 if all went well, notes or not. It's 1 if a report couldn't
be read, parsed or saved (the others are still done), and 2 for a bad catalog or command line.
A run has just one catalog, so giving `--catalog` or `-c` more than once is a bad command line.

`--check` is for a nightly job. It prints the findings and writes nothing, and `--dry-run` adds the
diff to that. It exits with 3 if there's any replacement or note, unless 1 or 2 applies.

To freeze a report, make it read-only (`chmod a-w`). It's then never changed, even by root. If it
needs a change, it counts as a report that couldn't be saved, except in a dry run or a check.

## Rolling out one metric at a time

    tmp/main --catalog example/official.metrics --only revenue --dry-run example

`--only NAME` puts in just that metric's name, and prints just the notes about it. Give it several
times to choose several metrics. NAME has no brackets, and its case counts. One that isn't a metric
is a bad command line, and no report is touched.

The summary, the diff and `--check` go by just those replacements and notes. Reports may still use
any metric's name, and `--list-accepted` prints the same lines as it does without `--only`.

The other metrics still keep what's theirs. A copy of [revenue] that's part of a copy or a near miss
of [revenue_per_player] is left as it is, since a full run wouldn't make it `[revenue]` either.

## The files

A catalog has `metric`, `let` and `accept` statements, and a report has `title`, `let` and `show`.

    # The catalog
    metric revenue = sum(amount where status = 'paid' over last 30 days)
    metric revenue_per_player = [revenue] / count_distinct(player_id over last 30 days)

    # A report
    title "Store health"
    let players = count_distinct(player_id over last 30 days)
    show "Cents per player" = 100 * [revenue] / players

| | |
|-|-|
| Names | `[name]` is a metric. A bare name is a `let` above it in the same file, or else a column. |
| Arithmetic | `+ - * /` and parentheses |
| Division | `a / b` is exact, `div(a, b)` is whole, and `safe_divide(a, b)` allows a zero divisor. |
| Calls | `any_name(arguments where FILTER over WINDOW)`. Each of the three parts is optional. |
| Filters | `= != <> < <= > >=`, `in (…)`, `not in (…)`, `is null`, `is not null`, `and`, `or`, `not` |
| Windows | `last 30 days` or `this month`, in minutes, hours, days, weeks, months, quarters or years |
| Constants | `0.3`, `'text'` or `"text"` (double a quote to include it), `true`, `false`, `null` |

A statement may take several lines, and `#` starts a comment.

These words are reserved, in any case, and can't be names: `let`, `show`, `metric`, `where`, `over`,
`and`, `or`, `not`, `in`, `is`, `true`, `false` and `null`. `title` and `accept` begin statements
only where quoted text comes next, and anywhere else they're ordinary names.

## What counts as the same formula

These don't matter: the order and grouping of terms, factors, conditions and `in` lists, so that
`a - (b + c)` is `a - c - b`; which way a comparison faces; `0.30` or `.3`; the kind of quotes; and
the case of keywords and function names.

Everything else does. Nothing is cancelled, multiplied out or worked out, and `last 7 days` isn't
`last 1 week`. A divisor is never taken apart, so `a / (b * c)` isn't `a / b / c`, and `-(a + b)` is
`-a - b` only among the terms of a longer sum.

A **near miss** differs from a metric by one filter (extra, missing or changed), one constant
(extra, missing or changed), its time window or its kind of division. The same difference in several
places, as on both sides of a ratio, counts as one. A metric that is itself a filter has near misses
too. If the name fits beside what's extra, as in `100 * [revenue_per_player]`, you get the name and
no note. But it may then be a near miss of another metric: with the example catalog,
`100 * [revenue]` is almost [store_fee]. If it's the run itself that brings such a near miss about,
you get both the name and the note. So after a run with no notes and no `--only`, a check passes.

Another kind of division is also noted among the factors of a longer product, so `100 * a / b` is
almost `safe_divide(a, b)`. So is an extra constant in an alias or parentheses, as in
`fx * (100 * a) / b` for `a / b`. Alternatives that are added to several conditions, or missing from
them, are one changed filter, so `a and b or c` is almost `a and b` in a `where`.

A subtracted term is searched with its minus sign. With `metric refunds = -sum(refund)`,
`sum(amount) - sum(refund)` becomes `sum(amount) + [refunds]`.

Where a copy and a near miss share terms of one sum, product, `and` or `or`, and the copy has a term
that the near miss doesn't, the copy wins. A near miss that holds all of a smaller copy still wins.

## Accepting a near miss

If a near miss is meant, say so in the catalog, with a reason:

    accept "Steam takes 25%" = 0.25 * [revenue]
    accept "QA counts test buys" in "QA", "Load test" = sum(amount where status = 'paid')

The formula may use the aliases and metrics above it, and is recognized as a copy would be. With
`in`, it only applies to reports that have one of those titles, in the same case. A copy of a metric
can't be accepted.

A near miss that is the accepted formula, or lies wholly within it, gets no note, and the copies
inside it get their names. One that contains it or only overlaps it is still noted, as
`100 * [revenue]` is in `100 * 0.25 * [revenue]`. A `let` is judged by its own formula. Where a copy
needs some of the accepted terms and others too, the copy wins, and the acceptance doesn't apply.

`--list-accepted` adds a line for each place where an acceptance applies, and then one for each
statement that got none. They don't affect the summary or the exit code.

    a.report:7:20: accepted: Steam takes 25%
    c.metrics:9:1: unused: QA counts test buys

A place within a copy, a noted near miss or a larger accepted formula gets no line, and nor does a
use of an alias. So before you delete an unused statement, make sure that the run had every report.

## Known limits

A check passes on these near misses, which should be noted:
- The wrong kind of division, used twice in one product or quotient. `(a / b) * (c / a)` gets no note
  for `safe_divide(a, b) * safe_divide(c, a)`, and nor does `div(div(s, 60), 60)` for `s / 60 / 60`.
- The same extra factor on both sides of a ratio, as in `(revenue / 1000) / (players / 1000)` for
  `revenue / players`.
- An extra filter in an alias or parentheses, among more conditions. `(a and eu) and b and c` is
  almost `a and b and c`, but gets no note once `and vip` is added.

And these are wrong in other ways:
- With the metric `-0.3 * gross`, `x - gross` is noted as lacking the constant. Accepting `-gross`
  hides that note.
- If a metric is a lone column, its name can be noted as a near miss, which fails a check. With
  `metric payer = is_payer`, `count(where [payer])` is almost the metric `[payer] and not is_test`.
- The note on a long comparison that faces the wrong way shows no difference. It reads
  `` `… < …` instead of `… < …` ``.
- Whether a copy beside a near miss gets its name can depend on the order of terms. With the metrics
  `sum(a) + sum(b)` and `sum(a) + sum(b) + sum(c)`, the copy stays in
  `sum(a) + sum(b) + sum(b where eu) + sum(c where eu)`, and is named if the middle two are swapped.
- A total of hundreds of metrics that look alike is slow. One of 300 takes minutes.

## How far you can trust it

**Proved**, with where each proof stops. No proof says that the search finds the right copies and
near misses, so a check can pass on a report that has one. The known limits above have some.

Your files
- A dry run or a check writes no file.
- The only write is to replace a whole report with the rewrite of what was read from that same file.
  A report that can't be parsed is never saved. The replacing itself is the library's.
- A report isn't replaced if its mode, read just before the save, lets nobody write it. That the
  other reports are saved is only tested.

Checking, choosing and accepting
- A check never exits with 0 after it has failed to list a folder or to read or parse a report, or
  has found a change or a note. With `--only`, that's one for a chosen metric. That it looks at every
  report, and that a clean check does exit with 0, are only tested.
- If a run without `--only` finds no near miss, a check of the text that it made finds no copy and
  no near miss. That a note which a name brings about points at the right place is only tested.
- With `--only`, no other metric's name is put in, and no report is touched if a chosen name is
  unknown. That an alias's name counts as unknown, and that the `accepted` lines stay the same, are
  only tested.
- An acceptance with `in` is picked only for a report that has one of its titles. Reading the titles,
  that no acceptance is missed, and which notes it then hides are only tested.

Your text
- The text that's saved is the report as it was read, with one set of edits, each of which belongs
  to a replacement that the run found. That holds with `--only` too. Every byte outside those edits
  is kept, in order. Nothing is added but the edits' new text, the comments that were inside them,
  and a space where something was deleted. Choosing the edits, finding the comments, putting each
  new text in its own place, and ending a kept comment's line are only tested.
- A formula's place in the text runs from its first word or symbol to its last. Where those begin
  and end, and that a whole copy's edit covers just that place, are only tested.
- The edits that are worked out for some terms of a sum, product or filter touch nothing outside it,
  and none of its other terms or their operators. Two later steps are only tested: turning a
  subtracted term's `-` into `+`, and tracing a copy back to the report if it only turns up once
  other names are in.

What counts as the same formula
- A comparison, `is null`, `is not null`, `in` or `not in` holds for the same rows once it's
  normalized, with nulls as in SQL, given its operands' values. Reading its operator, and its operands
  in the order that they were written, is only tested.
- A call keeps its function, its window and each condition of its normalized filter. Reading the
  window and keeping the arguments are only tested.
- Sorting terms, and putting groups of them together, loses and repeats none. The rules for signs,
  division, `and`, `or` and `not` are only tested, as is expanding names.
- Two formulas that differ once they're normalized never compare as equal.

**Checked on every run.** Before a report is saved, its new text is parsed and expanded again, and
each formula has to equal the original once normalized. If one didn't, or two edits overlapped, the
program would stop. This uses the program's own parser and normalizer, so it can't see a slip in
those.

**Only tested**
- That parsing and normalizing keep a formula's value. Generated formulas with every operator and
  window are worked out by an evaluator that shares no code with the program. Tables of filters,
  windows and kinds of division are also tried against each other, in every pair.
- Which copies are found, and that the largest wins. Chains of up to seven terms are compared with a
  model that tries every set of terms.
- That no near miss takes part of a copy, on generated chains where the two overlap. Chains that
  repeat a term only have examples.
- That the right bytes are replaced, on generated reports whose every byte is known in advance.
- The notes on near misses, by making each kind of change inside generated metrics.
- That a subtracted term gets what it would at the front, on generated terms, and that just its `-`
  changes along with it.
- That a second catalog is refused.
- That an acceptance hides just the near misses within it, and which places are listed, on generated
  chains. Chains that repeat or group their terms only have examples.
- That a second run with the same options changes nothing.
- That metrics with hundreds of terms take seconds at most. Fitting groups of terms together can
  still take exponential time, as with a 33-term metric and a sum of all its pairs in parentheses.
- That a crash, a power cut or a failing disk leaves a report either old or new.
