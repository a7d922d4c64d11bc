# Reviews

## 2027-01-08, of 58e3607

I found four bugs. In each, a copy or a near miss goes unreported, so `--check` passes when it
shouldn't. I saw no report damaged, no wrong replacement and no panic.

### What I tried
- Nearly 9 million generated formulas, with nested metrics, aliases, signs, comments and acceptances,
  with and without `--only`. By an evaluator of my own, every value was kept. So was every comment.
  No second run changed anything, no unchosen name went in, and `--only` gave the same `accepted`
  lines and chosen notes as a full run. One was slow (see the last question below).
- About 200 formulas by hand, at the edges of the rules for copies and near misses.
- Links, odd and long file names, a file's owner and mode, CR LF, a file cut short, a folder named
  twice, the program piped into itself, and two `--only` runs at once on 500 reports.
- A list of 40,000 ids, a report of 20,000 lines, and chains of 2,000 conditions and 4,000 aliases.
  The slowest took 9 seconds.

### Bugs, worst first
For each report below, `tmp/main -c CATALOG --check REPORT` printed just
`0 replacements and 0 notes in 1 report (check: nothing was written)`, and exited with 0. It should
have had a finding, and exited with 3.

**1. An `or` added to a filter of several conditions gets no note.** With example/official.metrics:

    show "x" = sum(amount where (status = 'paid' and not is_test) or is_promo over last 30 days)

This is [revenue] with one more filter, so SPEC.md calls for a note that it's almost [revenue].
`(status = 'paid' or is_promo) and not is_test` does get one, and so does `or promo` added to a
metric with just one condition. The reverse is missed too:

    metric rev = sum(amount where (paid and not is_test) or promo)
    show "x" = sum(amount where paid and not is_test)

**2. The wrong kind of division gets no note if it's used twice in a product or a quotient.**

    metric arpu = safe_divide(payers, players) * safe_divide(revenue, payers)
    show "x" = (payers / players) * (revenue / payers)

It should be noted as dividing with `/` instead of `safe_divide`, since README.md says that the same
difference in several places counts as one. It is noted if only one division is wrong, or with `+`
for `*`. These are missed too:

| Metric | Report |
|-|-|
| `safe_divide(safe_divide(revenue, players), days)` | `revenue / players / days` |
| `safe_divide(safe_divide(revenue, players), days)` | `div(div(revenue, players), days)` |
| `seconds / 60 / 60` | `div(div(seconds, 60), 60)` |

**3. Whether a metric with a minus sign is found depends on the order of terms.**

    metric refunds = -sum(refund)
    show "x" = sum(amount) - sum(refund)
    show "x" = sum(amount) - sum(refund where eu)

The first should become `sum(amount) + [refunds]`, and the second should be noted for its extra
filter, since SPEC.md says that reordered terms are seen through. With the terms swapped, as in
`-sum(refund) + sum(amount)`, they do get the name and the note.

**4. The same extra factor on both sides of a ratio gets no note.**

    metric arpu = revenue / players
    show "x" = (revenue / 1000) / (players / 1000)

It should be noted for its extra constant, since README.md counts a difference "on both sides of a
ratio" as one. Either `/ 1000` alone is noted, and so is `(revenue + 1) / (players + 1)`.
`(100 * revenue) / (100 * players)` is missed too.

### For the owner to decide
I saw each of these. Most are described in README.md or NOTES.md, and an owner could want them.

- **Should any constant beside a metric make it a near miss of another?** With the example catalog,
  a copy of revenue that's divided by 100 is noted as almost [store_fee], and doesn't get its name.
  `--check --only revenue` passes on it in silence, so revenue's owner never sees that copy.
- **Should a check pass when it has checked nothing?** It exits with 0 on an empty folder, and on one
  whose reports are all symbolic links. `--check --only total` also passes on a copy of `total`, if an
  earlier metric has the same formula.
- **Should these wrong divisions be noted?** `(100 * a) / b`, `-a / b` and `div(100 * a, b)` get no
  note for `safe_divide(a, b)`, though `100 * a / b` does. The first is a usual way to write a
  percentage.
- **Should `not in` be searched as `not … in` is?** With `metric eu = c in ('DE', 'FR')`,
  `not c in ('DE', 'FR')` becomes `not [eu]`, but `c not in ('DE', 'FR')` stays, and
  `c not in ('DE', 'IT')` gets no note. `is not null` stays in the same way.
- **Should a copy that can't be replaced get a note?** `(fees + x) + taxes` and `-fees - taxes` pass a
  check for `fees + taxes`, and so does `a / (b * c)` for `a / b / c`.
- **Should a constant's wrong sign be noted?** `sum(a * -2)` passes a check for `sum(a * 2)`.
- **Should a report that's named twice count once?** `--check d d/a.report` prints and counts its
  findings twice, and a dry run prints its diff twice. A real run makes each replacement once.
- **Should the search have a time limit?** README.md's 33-term example was still running after two
  minutes. One generated two-line report also took two minutes, with six metrics that repeat a few
  terms in nested groups. Neither looks like a real report.
