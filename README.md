# submetric

Finds hand-copied formulas in report definitions, and replaces them with the names of official
metrics. It sees through local aliases and reordered terms. A formula that just misses a metric is
left as it is, and you get a note that says what differs.

## Run it

    stet build
    tmp/main --catalog example/official.metrics --dry-run example

That prints these findings, and then the changes as a diff:

    example/store.report:4:13: replaced with [revenue]
    example/store.report:6:19: replaced with [revenue_per_player]
    example/store.report:7:19: replaced with [net_revenue]
    example/store.report:8:19: note: this is almost [store_fee], but it has the constant `0.25` instead of `0.3`
    example/store.report:9:19: note: this is almost [revenue_per_player], but it lacks the filter `not is_test`

**Without `--dry-run`, the reports are changed in place.** Name any number of reports, or folders to
search for `*.report`. The exit code is 0 if all went well, notes or not. It's 1 if a report couldn't
be read, parsed or saved (the others are still done), and 2 for a bad catalog or command line.

## The files

A catalog has `metric` and `let` statements, and a report has `title`, `let` and `show`.

    # The catalog
    metric revenue = sum(amount where status = 'paid' over last 30 days)
    metric revenue_per_player = [revenue] / count_distinct(player_id over last 30 days)

    # A report
    title "Store health"
    let players = count_distinct(player_id over last 30 days)
    show "Cents per player" = 100 * [revenue] / players

| | |
|-|-|
| Names | `[name]` is a metric. A bare name is a `let` above it in the same file, or else a column. |
| Arithmetic | `+ - * /` and parentheses |
| Division | `a / b` is exact, `div(a, b)` is whole, and `safe_divide(a, b)` allows a zero divisor. |
| Calls | `any_name(arguments where FILTER over WINDOW)`. Each of the three parts is optional. |
| Filters | `= != <> < <= > >=`, `in (…)`, `not in (…)`, `is null`, `is not null`, `and`, `or`, `not` |
| Windows | `last 30 days` or `this month`, in minutes, hours, days, weeks, months, quarters or years |
| Constants | `0.3`, `'text'` or `"text"` (double a quote to include it), `true`, `false`, `null` |

A statement may take several lines, and `#` starts a comment.

## What counts as the same formula

These don't matter: the order and grouping of terms, factors, conditions and `in` lists, so that
`a - (b + c)` is `a - c - b`; which way a comparison faces; `0.30` or `.3`; the kind of quotes; and
the case of keywords and function names.

Everything else does. Nothing is cancelled, multiplied out or worked out, and `last 7 days` isn't
`last 1 week`.

A **near miss** differs from a metric by one filter (extra, missing or changed), one constant
(missing or changed), its time window or its kind of division. The same difference in several
places, as on both sides of a ratio, counts as one.

## How far you can trust it

**Proved**
- A dry run writes no file.
- The step that splices the edits in keeps every byte outside them, in order. Choosing the edits is
  only tested.
- Formulas are compared by number, and two different normalized formulas never get the same one.

**Checked on every run.** Before a report is saved, its new text is parsed and expanded again, and
each formula has to equal the original once normalized. If one didn't, the program would stop.

**Only tested**
- That normalizing keeps a formula's value, and keeps filters, windows and kinds of division apart.
  There are examples, and generated reports that a separate evaluator works out before and after.
- That copies are found, the largest wins, comments survive and a second run changes nothing.
- The notes on near misses.
- That a crash, a power cut or a failing disk leaves a report either old or new.
