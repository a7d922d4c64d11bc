# Reviews

These are the reviews as they were written. The bugs that remain are README.md's known limits, and
the questions are settled in NOTES.md and README.md.

## 2027-01-08, of 3b79b98

This is a second review of the same code, so the four bugs of the review below are still there. I
found six more. The first lets a check pass when it shouldn't. I saw no report damaged, no wrong
replacement and no panic.

### What I tried
- 110,000 generated near misses and 250,000 planted copies, by themselves and inside longer
  formulas, to see that each is reported. Parts of the copies were moved into aliases.
- 118,000 chains with competing metrics and acceptances. I compared the findings for three orders
  of the terms, and the first run's notes with the second's.
- About 200 formulas by hand, reading whether each note is true and tells me what differs.
- Catalogs of up to 300 metrics that look alike, all used in one formula.
- Access lists and extended attributes (kept), a save that hits the file size limit (the report is
  left whole), 3,000 reports with 256 file descriptors, and pipes and broken links in a folder.

### Bugs, worst first

**1. A near miss loses its note if its constant is in an alias or parentheses, and a term is added.**

    metric arpu = revenue / players

    let dollars = revenue / 100
    show "x" = dollars / players * fx

It should be noted for its extra constant. The name can't be put in, and NOTES.md says that such a
formula is then left with a note. It gets that note without `* fx`, and so does
`(revenue - 100) / players * fx`. But there's no finding, and `--check` exits with 0. These are
missed too, though each is noted without its last term:

| Metric | Report |
|-|-|
| `revenue / players` | `(100 * revenue) / players / days` |
| `gross - refunds` | `gross - (refunds + 500) + ads` |
| `gross - fees - taxes` | `gross - 2 * (fees + taxes) + ads` |

**2. A run with no notes can write a report that then fails the check.**

    metric payer = paid and not is_test
    metric eu_player = eu and not is_test

    show "x" = count(where paid and eu and not is_test)

A run makes it `count(where [payer] and eu)`, and prints `1 replacement and 0 notes`. So a check
straight afterwards should pass, or else that run should have printed the note. The check exits with
3, and says of the program's own text that it's ``almost [eu_player], but it has the extra filter
`paid` ``. NOTES.md lets the name stay in such a case, but not the run keep quiet (rule 5).

**3. A metric's own name is noted as a near miss, if that metric is a lone column.**

    metric payer = is_payer
    metric real_payer = [payer] and not is_test

    show "x" = count(where [payer])

There should be no note, since NOTES.md says that a term that is itself a metric is never a near miss.
There's none if [payer] is `spend > 0`. But it prints ``this is almost [real_payer], but it lacks the
filter `not is_test` ``, and `--check` exits with 3.

**4. The note on a long comparison that faces the wrong way shows no difference.** Add these two
metrics to example/official.metrics:

    metric weekly = sum(amount where real_purchase over last 7 days) / count_distinct(player_id over last 7 days)
    metric growing = [weekly] > [revenue_per_player]

    show "x" = [weekly] < [revenue_per_player]

SPEC.md calls for a note that explains the difference. It prints ``this is almost [growing], but it
filters on `… < …` instead of `… < …` ``. With `<=` and with `>=`, which are nearly opposites, the
notes are the same as each other.

**5. Whether a copy beside a near miss gets its name depends on the order of terms.**

    metric gross = sum(iap) + sum(ads)
    metric total = [gross] + sum(subs)

    show "x" = sum(iap) + sum(ads) + sum(ads where eu) + sum(subs where eu)
    show "y" = sum(iap) + sum(ads where eu) + sum(ads) + sum(subs where eu)

Both should get the same findings, since SPEC.md says that reordered terms are seen through. Both are
noted as almost [total]. But the first stays as it is, and the second becomes
`[gross] + sum(ads where eu) + sum(subs where eu)`.

**6. A total of a few hundred metrics that look alike takes two minutes.** For N from 0 to 299, the
catalog has this line, and the report has one `show` that joins all 300 formulas with `+` (18 KB):

    metric netN = sum(amount where game = N) - sum(refund where game = N)

These are plain copies, with no groups to fit together, so seconds should do. The answer is right,
but `--check` takes 113 seconds. With 200 games it takes 22, and with 100 it takes 1.6.

### For the owner to decide
- **Should a comment follow its term?** With `metric costs = fees + taxes`, the three lines `fees`,
  `+ bonus` and `+ taxes  # includes VAT` become `[costs]` and `+ bonus  # includes VAT`. The comment
  is kept, but now it seems to be about the bonus.
- **Should `or` in place of `and` be noted?** `sum(a where paid or not is_test)` passes a check for
  `sum(a where paid and not is_test)`.
- **Should a changed condition inside a call's arguments be noted?** `sum(if(is_test, a, 0))` passes
  a check for `sum(if(not is_test, a, 0))`, though `and eu` there is noted as an extra filter.
- **Should a second `--catalog` be refused?** `-c first -c second` ignores the first in silence, so a
  check passes on a copy of one of its metrics.

## 2027-01-08, of 58e3607

I found four bugs. In each, a copy or a near miss goes unreported, so `--check` passes when it
shouldn't. I saw no report damaged, no wrong replacement and no panic.

### What I tried
- Nearly 9 million generated formulas, with nested metrics, aliases, signs, comments and acceptances,
  with and without `--only`. By an evaluator of my own, every value was kept. So was every comment.
  No second run changed anything, no unchosen name went in, and `--only` gave the same `accepted`
  lines and chosen notes as a full run. One was slow (see the last question below).
- About 200 formulas by hand, at the edges of the rules for copies and near misses.
- Links, odd and long file names, a file's owner and mode, CR LF, a file cut short, a folder named
  twice, the program piped into itself, and two `--only` runs at once on 500 reports.
- A list of 40,000 ids, a report of 20,000 lines, and chains of 2,000 conditions and 4,000 aliases.
  The slowest took 9 seconds.

### Bugs, worst first
For each report below, `tmp/main -c CATALOG --check REPORT` printed just
`0 replacements and 0 notes in 1 report (check: nothing was written)`, and exited with 0. It should
have had a finding, and exited with 3.

**1. An `or` added to a filter of several conditions gets no note.** With example/official.metrics:

    show "x" = sum(amount where (status = 'paid' and not is_test) or is_promo over last 30 days)

This is [revenue] with one more filter, so SPEC.md calls for a note that it's almost [revenue].
`(status = 'paid' or is_promo) and not is_test` does get one, and so does `or promo` added to a
metric with just one condition. The reverse is missed too:

    metric rev = sum(amount where (paid and not is_test) or promo)
    show "x" = sum(amount where paid and not is_test)

**2. The wrong kind of division gets no note if it's used twice in a product or a quotient.**

    metric arpu = safe_divide(payers, players) * safe_divide(revenue, payers)
    show "x" = (payers / players) * (revenue / payers)

It should be noted as dividing with `/` instead of `safe_divide`, since README.md says that the same
difference in several places counts as one. It is noted if only one division is wrong, or with `+`
for `*`. These are missed too:

| Metric | Report |
|-|-|
| `safe_divide(safe_divide(revenue, players), days)` | `revenue / players / days` |
| `safe_divide(safe_divide(revenue, players), days)` | `div(div(revenue, players), days)` |
| `seconds / 60 / 60` | `div(div(seconds, 60), 60)` |

**3. Whether a metric with a minus sign is found depends on the order of terms.**

    metric refunds = -sum(refund)
    show "x" = sum(amount) - sum(refund)
    show "x" = sum(amount) - sum(refund where eu)

The first should become `sum(amount) + [refunds]`, and the second should be noted for its extra
filter, since SPEC.md says that reordered terms are seen through. With the terms swapped, as in
`-sum(refund) + sum(amount)`, they do get the name and the note.

**4. The same extra factor on both sides of a ratio gets no note.**

    metric arpu = revenue / players
    show "x" = (revenue / 1000) / (players / 1000)

It should be noted for its extra constant, since README.md counts a difference "on both sides of a
ratio" as one. Either `/ 1000` alone is noted, and so is `(revenue + 1) / (players + 1)`.
`(100 * revenue) / (100 * players)` is missed too.

### For the owner to decide
I saw each of these. Most are described in README.md or NOTES.md, and an owner could want them.

- **Should any constant beside a metric make it a near miss of another?** With the example catalog,
  a copy of revenue that's divided by 100 is noted as almost [store_fee], and doesn't get its name.
  `--check --only revenue` passes on it in silence, so revenue's owner never sees that copy.
- **Should a check pass when it has checked nothing?** It exits with 0 on an empty folder, and on one
  whose reports are all symbolic links. `--check --only total` also passes on a copy of `total`, if an
  earlier metric has the same formula.
- **Should these wrong divisions be noted?** `(100 * a) / b`, `-a / b` and `div(100 * a, b)` get no
  note for `safe_divide(a, b)`, though `100 * a / b` does. The first is a usual way to write a
  percentage.
- **Should `not in` be searched as `not … in` is?** With `metric eu = c in ('DE', 'FR')`,
  `not c in ('DE', 'FR')` becomes `not [eu]`, but `c not in ('DE', 'FR')` stays, and
  `c not in ('DE', 'IT')` gets no note. `is not null` stays in the same way.
- **Should a copy that can't be replaced get a note?** `(fees + x) + taxes` and `-fees - taxes` pass a
  check for `fees + taxes`, and so does `a / (b * c)` for `a / b / c`.
- **Should a constant's wrong sign be noted?** `sum(a * -2)` passes a check for `sum(a * 2)`.
- **Should a report that's named twice count once?** `--check d d/a.report` prints and counts its
  findings twice, and a dry run prints its diff twice. A real run makes each replacement once.
- **Should the search have a time limit?** README.md's 33-term example was still running after two
  minutes. One generated two-line report also took two minutes, with six metrics that repeat a few
  terms in nested groups. Neither looks like a real report.
