# submetric

Analysts often retype a formula, such as revenue per player, in report after report. submetric takes
a catalog of official metrics, finds the **copies** of them in your reports, and replaces each copy
with the metric's name. It recognizes a copy even if it uses aliases or has its terms in another
order.

A formula that's almost a metric is a **near miss**. It may be a mistake, or it may be meant, so
submetric leaves it as it is and prints a note that says what differs.

## Run it

From the top of this project, build the program and try it on the example:

    stet build
    tmp/main --catalog example/official.metrics --dry-run example

It prints what it found, and then the changes that it would make:

    example/store.report:4:13: replaced with [revenue]
    example/store.report:6:19: replaced with [revenue_per_player]
    example/store.report:7:19: replaced with [net_revenue]
    example/store.report:8:19: note: this is almost [store_fee], but it has the constant `0.25` instead of `0.3`
    example/store.report:9:19: note: this is almost [revenue_per_player], but it lacks the filter `not is_test`
    --- example/store.report
    +++ example/store.report
    @@ -3,6 +3,6 @@
     let paid = "paid" = status
    -let sales = SUM(amount where not is_test and paid over last 30 days)
    +let sales = [revenue]

    -show "ARPU"     = sales / count_distinct(player_id over last 30 days)  # from the wiki
    -show "With ads" = -sum(refund over last 30 days) + sum(ad_income) + sales
    +show "ARPU"     = [revenue_per_player]  # from the wiki
    +show "With ads" = [net_revenue] + sum(ad_income)
     show "Fee"      = sales * 0.25

    3 replacements and 2 notes in 1 report (dry run: nothing was written)

**Without `--dry-run`, the reports are changed in place.** You give one catalog, and any number of
reports or folders. A folder is searched for `*.report` files.

| Option | What it does |
|-|-|
| `-c`, `--catalog FILE` | Names the catalog. Giving it more than once is a bad command line. |
| `-n`, `--dry-run` | Prints the changes as a diff, and writes nothing. |
| `--check` | Writes nothing, and fails if there's any replacement or note. It suits a nightly job. |
| `--only NAME` | [Rolls out one metric](#rolling-out-one-metric-at-a-time). |
| `--list-accepted` | Lists the [accepted near misses](#accepting-a-near-miss). |

| Exit code | What it means |
|-|-|
| 0 | All went well. Unless it was a check, there may have been replacements and notes. |
| 1 | A report couldn't be read, parsed or saved. The others were still done. |
| 2 | The catalog or the command line is bad, and no report was touched. |
| 3 | A check found a replacement or a note, and neither 1 nor 2 applies. |

To freeze a report, make it read-only (`chmod a-w`). It's then never changed, even by root. If it
needs a change, it counts as a report that couldn't be saved, except in a dry run or a check.

## The files

A catalog has `metric`, `let` and `accept` statements, and a report has `title`, `let` and `show`.

    # The catalog
    metric revenue = sum(amount where status = 'paid' over last 30 days)
    metric revenue_per_player = [revenue] / count_distinct(player_id over last 30 days)

    # A report
    title "Store health"
    let players = count_distinct(player_id over last 30 days)
    show "Cents per player" = 100 * [revenue] / players

| | |
|-|-|
| Names | `[name]` is a metric. A bare name is a `let` above it in the same file, or else a column. |
| Arithmetic | `+ - * /` and parentheses |
| Division | `a / b` is exact, `div(a, b)` is whole, and `safe_divide(a, b)` allows a zero divisor. |
| Calls | `any_name(arguments where FILTER over WINDOW)`. Each of the three parts is optional. |
| Filters | `= != <> < <= > >=`, `in (…)`, `not in (…)`, `is null`, `is not null`, `and`, `or`, `not` |
| Windows | `last 30 days` or `this month`, in minutes, hours, days, weeks, months, quarters or years |
| Constants | `0.3`, `'text'` or `"text"` (double a quote to include it), `true`, `false`, `null` |

A statement may take several lines, and `#` starts a comment.

These words are reserved, in any case, and can't be names: `let`, `show`, `metric`, `where`, `over`,
`and`, `or`, `not`, `in`, `is`, `true`, `false` and `null`. `title` and `accept` begin statements
only where quoted text comes next, and anywhere else they're ordinary names.

## Copies and near misses

A formula is a copy of a metric if the two differ only in these ways:
- Their terms, factors, conditions or `in` lists are ordered or grouped differently, as in
  `a - (b + c)` and `a - c - b`.
- A comparison faces the other way, as in `a > 5` and `5 < a`.
- A number is spelled differently, as in `0.30` and `.3`, or text has the other kind of quotes.
- Keywords or function names are in another case.

Nothing is cancelled, multiplied out or worked out, and `last 7 days` isn't `last 1 week`.

A copy may be scattered among other terms. With `metric costs = fees + taxes`, the formula
`fees + rent + taxes` becomes `[costs] + rent`. Where one match is inside another, the larger wins.

A near miss differs from a metric in just one of these ways:
- It has an extra, a missing or a changed filter.
- It has an extra, a missing or a changed constant.
- It has another time window.
- It has another kind of division.

The same difference in several places, as on both sides of a ratio, counts as one. If the name fits
beside what's extra, as in `100 * [revenue_per_player]`, you get the name and no note.

[NOTES.md](NOTES.md) has the finer rules, such as those for minus signs and for matches that overlap.

## Accepting a near miss

If a near miss is meant, say so in the catalog, with a reason:

    accept "Steam takes 25%" = 0.25 * [revenue]
    accept "QA counts test buys" in "QA", "Load test" = sum(amount where status = 'paid')

The formula may use the aliases and metrics above it, and is recognized as a copy would be. With
`in`, it only applies to reports that have one of those titles, in the same case. A copy of a metric
can't be accepted.

A near miss that is the accepted formula, or lies wholly within it, gets no note, and the copies
inside it get their names. One that contains it or only overlaps it is still noted, as
`100 * [revenue]` is in `100 * 0.25 * [revenue]`.

`--list-accepted` adds a line for each place where an acceptance applies, and then one for each
statement that got none. These lines don't affect the summary or the exit code.

    a.report:7:20: accepted: Steam takes 25%
    c.metrics:9:1: unused: QA counts test buys

A place within a copy, a noted near miss or a larger accepted formula gets no line, and nor does a
use of an alias. Before you delete an unused statement, make sure that the run had every report.

## Rolling out one metric at a time

    tmp/main --catalog example/official.metrics --only revenue --dry-run example

`--only NAME` puts in just that metric's name, and prints just the notes about it. Give it several
times to choose several metrics. NAME has no brackets, and its case counts. One that isn't a metric
is a bad command line.

The summary, the diff and `--check` go by just those replacements and notes. Reports may still use
any metric's name, and `--list-accepted` prints the same lines as it does without `--only`.

The other metrics still keep what's theirs. A copy of [revenue] that's part of a copy or a near miss
of [revenue_per_player] is left as it is, since a full run wouldn't make it `[revenue]` either. So
`--check --only revenue` can pass while such a copy is there.

## Known limits

A check passes on these near misses, which should be noted:
- The wrong kind of division, used twice in one product or quotient. `(a / b) * (c / a)` gets no note
  for `safe_divide(a, b) * safe_divide(c, a)`, and nor does `div(div(s, 60), 60)` for `s / 60 / 60`.
- The same extra factor on both sides of a ratio, as in `(revenue / 1000) / (players / 1000)` for
  `revenue / players`.
- An extra filter in an alias or parentheses, among more conditions. `(a and eu) and b and c` is
  almost `a and b and c`, but gets no note once `and vip` is added.

And these are wrong in other ways:
- With the metric `-0.3 * gross`, `x - gross` is noted as lacking the constant. Accepting `-gross`
  hides that note.
- If a metric is a lone column, its name can be noted as a near miss, which fails a check. With
  `metric payer = is_payer`, `count(where [payer])` is almost the metric `[payer] and not is_test`.
- The note on a long comparison that faces the wrong way shows no difference. It reads
  `` `… < …` instead of `… < …` ``.
- Whether a copy beside a near miss gets its name can depend on the order of terms. With the metrics
  `sum(a) + sum(b)` and `sum(a) + sum(b) + sum(c)`, the copy stays in
  `sum(a) + sum(b) + sum(b where eu) + sum(c where eu)`, and is named if the middle two are swapped.
- A total of hundreds of metrics that look alike is slow. One of 300 takes minutes.
- The search has no time limit, and fitting groups of terms together can take exponential time, as
  with a 33-term metric and a sum of all its pairs in parentheses.

## What's proved

The compiler proves the following for every input. No proof says that the search finds the right
copies and near misses, so a check can pass on a report that has one, as the known limits show.

**Your files**
- A dry run or a check writes no file.
- The only write is to replace a whole report with the rewrite of what was read from that same file.
  A report that can't be parsed is never saved.
- A report isn't replaced if its mode, read just before the save, lets nobody write it.

**Checking, choosing and accepting**
- A check never exits with 0 after it has failed to list a folder or to read or parse a report, or
  has found a change or a note. With `--only`, that's one for a chosen metric.
- If a run without `--only` finds no near miss, a check of the text that it made finds no copy and
  no near miss.
- With `--only`, no other metric's name is put in, and no report is touched if a chosen name is
  unknown.
- An acceptance with `in` is picked only for a report that has one of its titles.

**Your text**
- The text that's saved is the report as it was read, with one set of edits, each of which belongs
  to a replacement that the run found. That holds with `--only` too.
- Every byte outside those edits is kept, in order. Nothing is added but the edits' new text, the
  comments that were inside them, and a space where something was deleted.
- A formula's place in the text runs from its first word or symbol to its last.
- The edits that are worked out for some terms of a sum, product or filter touch none of its other
  terms or their operators, and nothing outside it. A subtracted product includes the `-` before it.

**What counts as the same formula**

Formulas are compared once they're *normalized*, with their names expanded and their terms sorted.
- A comparison, `is null`, `is not null`, `in` or `not in` holds for the same rows once it's
  normalized, with nulls as in SQL, given its operands' values.
- A call keeps its function, its window and each condition of its normalized filter.
- Sorting terms, and putting groups of them together, loses and repeats none.
- Two formulas that differ once they're normalized never compare as equal.

## What's checked on every run

Before a report is saved, its new text is parsed and expanded again, and each formula has to equal
the original once normalized. If one didn't, or two edits overlapped, the program would stop. This
uses the program's own parser and normalizer, so it can't see a slip in those.

## What's only tested

Everything else is only tested, including the steps on either side of those proofs.

- **Reading a formula.** Tests cover where each word begins and ends, the reading of operators,
  operands, arguments, windows and titles, the expanding of names, and the rules for signs,
  division, `and`, `or` and `not`. An evaluator that shares no code with the program works out
  generated formulas. Filters, windows and kinds of division are also tried against each other.
- **Finding copies.** Tests cover which are found, and that the largest wins. Sums, products and
  filters of up to seven terms are compared with a model that tries every set of terms. Generated
  subtracted terms have to get what they would at the front.
- **Noting near misses.** Tests make each kind of change inside generated metrics, and check what
  the note says. They also cover where a note points, and that no near miss takes part of a copy.
  Where terms repeat, that last rule only has examples.
- **Choosing the edits.** Tests cover which bytes are replaced, where each new text goes, which
  operator a name gets, finding the comments and ending a kept comment's line. They use generated
  reports whose every byte is known in advance. Others cover tracing a copy back to the report if it
  only turns up once other names are in.
- **Accepting.** Tests cover that no acceptance is missed, which notes it hides and which places are
  listed, with `--only` too. Where terms repeat or are grouped, there are only examples.
- **The command.** Tests cover that every report is looked at, that the others are saved when one
  fails, that a clean check exits with 0, and that a second run with the same options changes
  nothing. They also cover refusing a second catalog, or an alias's name after `--only`.
- **Saving.** A library replaces the file. Simulations check that a crash, a power cut or a failing
  disk leaves a report either old or new.
- **Speed.** Scripts check that metrics with hundreds of terms take seconds at most.

## Working on it

Run `stet test` as you work. A change has to pass `stet prove --thorough` and
`stet test --thorough --scripts`.

A report goes through these modules in src/. A *chain* is a sum, a product, an `and` or an `or`.

| Job | Modules |
|-|-|
| Read the options and files, and print the results | main |
| Rewrite one report, and check that it means the same | rewrite |
| Parse it and normalize its formulas | catalog, lexer, syntax, normalize, algebra, pool, bag |
| Walk it for copies and near misses | search |
| Settle which matches get a chain's terms | contest, cover, variant, accepted |
| Find how a formula differs from a metric | compare, constants, alternatives, divisions |
| Word a note | difference, display |
| Work out the edits, and make them | naming, edits |

The tests of the numbered rules in NOTES.md are in src/rules/.

| Rules | Subject | Tests |
|-|-|-|
| 1, 2 | A report keeps its meaning | meaning |
| 3 | Which copies are found | copies, copies_model |
| 4 | The text around a replacement | surroundings, copies_model |
| 5 | Near misses | near_misses, and the four files that begin with that |
| 3, 4, 5 | Minus signs and subtracted terms | signs |
| 6, 8 | Saving reports | files |
| 7 | A second run | second_run |
| 9 | Copies against near misses | rivals |
| 10 | `accept` and `--list-accepted` | accepting |
| 11, 13 | `--check` | check |
| 12 | `--only` | only |

A module's own tests are beside it, so the command line's are in src/main.tests. Shared helpers are
in src/testing/, and the scripts in test/ run the built program. The spec functions, src/truth.stet,
the reference evaluator and the slow models have to stay independent of the code that they check.
