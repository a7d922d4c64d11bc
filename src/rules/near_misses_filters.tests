// Rule 5, for metrics that are filters, and for alternatives to a filter's conditions.
import server/scenarios { CommandResult }
import /src/main { checked, run_on, store, typed_players, with_tool }
import /src/testing/runs { usual }

const whale = "metric whale = spend > 1000 and level >= 10 and not is_test"

test "a metric that is itself a filter has near misses too" {
  use = each("count(where _)", "if(_, 1, 0)", "_")
  expect usual.run(use.replace("_", "spend > 1000 and level >= 10"), whale).notes()
    == ["whale: it lacks the filter `not is_test`"]
  expect usual.run(use.replace("_", "spend >= 1000 and level >= 10 and not is_test"), whale).notes()
    == ["whale: it filters on `spend >= 1000` instead of `spend > 1000`"]
  expect usual.run(use.replace("_", "level >= 10 and is_test and spend > 1000"), whale).notes()
    == ["whale: it filters on `is_test` instead of `not is_test`"]
  expect usual.run(use.replace("_", "spend > 500 and level >= 10 and not is_test"), whale).notes()
    == ["whale: it has the constant `500` instead of `1000`"]
  expect usual.run(use.replace("_", "spend > 500 and level >= 10"), whale).notes() == []
}

test "a changed comparison is noted by itself, and among more conditions" {
  expect usual.run("x and spend >= 1000 and level >= 10 and y and not is_test", whale).notes()
    == ["whale: it filters on `spend >= 1000` instead of `spend > 1000`"]
  expect usual.run("count(where 1000 = spend)", "metric big = spend > 1000").notes()
    == ["big: it filters on `spend = 1000` instead of `spend > 1000`"]
  expect usual.run("region in (1, 2, 3)", "metric eu = region in (1, 2)").notes()
    == ["eu: it has the extra constant `3`"]
  expect usual.run("count(where level > 10)", "metric big = spend > 1000").notes() == []
}

test "a lone condition lacks a filter only where it's all of a `where` or a `show`" {
  lacking: List<Text> = ["is_real: it lacks the filter `not is_test`"]
  expect usual.run(each("count(where status = 'paid')", "count(where (status = 'paid'))")).notes()
    == lacking
  expect usual.run("1 let paid = status = 'paid' show 'y' = count(where paid)").notes() == lacking
  expect usual.run("status = 'paid'").notes() == lacking
  expect usual.run(each("1 let paid = status = 'paid'", "count(where status = 'paid' and x and y)"))
      .notes()
    == []
  expect usual.run("count(where status = 'paid')", "metric paid = status = 'paid'").text
    == "count(where [paid])"
  expect usual.run("count(where [paid])", "metric paid = status = 'paid'").notes() == []
}

test "an extra filter is noted only if the metric's name can't go beside it" {
  expect usual.run("spend > 1000 and x and level >= 10 and not is_test", whale).text
    == "[whale] and x"
  expect usual.run("not spend > 1000 or x", "metric big = spend > 1000").text == "not [big] or x"
  expect usual.run(each("[whale] and x", "count(where [whale] or x)"), whale).notes() == []
  expect usual.run("(spend > 1000 and x) and level >= 10 and not is_test", whale).notes()
    == ["whale: it has the extra filter `x`"]
}

test "a filter metric is noted for an extra, a changed or a missing condition" with scenarios {
  with_tool(() => {
    metrics = """
      metric whale = spend > 1000 and verified and not is_test
      """
    report = """
      show "EU" = count(where (verified and eu) and spend > 1000 and not is_test)
      show "Edge" = count(where vip and spend >= 1000 and verified and not is_test and eu)
      show "Tests" = count(where verified and 1000 < spend)
      show "VIP" = count(where vip and not is_test and verified and 1000 < spend)
      """
    stdout = """
      a:1:25: note: this is almost [whale], but it has the extra filter `eu`
      a:2:35: note: this is almost [whale], but it filters on `spend >= 1000` instead of `spend > 1000`
      a:3:28: note: this is almost [whale], but it lacks the filter `not is_test`
      a:4:34: replaced with [whale]
      1 replacement and 3 notes in 1 report{checked}
      """
    expect run_on(metrics, report, "--check") == CommandResult { exit_code: 3, stdout }
  })
}

test "an `or` may lack an alternative, or have another" {
  expect usual.run("b or a", "metric any = a or b or c").notes()
    == ["any: it lacks the alternative `c`"]
  expect usual.run("(a or x) and b", "metric both = a and b").notes()
    == ["both: it has the extra alternative `x`"]
}

test "the same alternative to two groups of conditions is one difference" {
  metric = "metric m = f(where a and b and c and d)"
  expect usual.run("f(where (a and b or x) and (c and d or x))", metric).notes()
    == ["m: it has the extra alternative `x`"]
  expect usual.run(
    each("f(where (a and b or x) and (c and d or y))", "f(where a and b and c or x)"),
    metric,
  ).notes() == []
}

test "several alternatives to all of a filter's conditions are one change, outside a `where` too" {
  expect usual.run("count(where b and a)", "metric m = a and b or x or y").notes()
    == ["m: it filters on `a and b` instead of `a and b or x or y`"]
  expect usual.run("if(a and b or x or y, 1, 0)", "metric m = if(a and b, 1, 0)").notes()
    == ["m: it filters on `a and b or x or y` instead of `a and b`"]
}

test "alternatives to all of a filter metric go beside its name" {
  use = each("_ or x", "_ or x or y", "(_ or x) and y", "(_ or x) and level >= 10")
  expect usual.run(use.replace("_", "spend > 1000 and not is_test and level >= 10"), whale).text
    == use.replace("_", "[whale]")
}

test "an `or` that's appended to several conditions is one changed filter" with scenarios {
  with_tool(() => {
    report = """
      show "Promo" = sum(amount where status = 'paid' and not is_test or is_promo over last 30 days)
      show "Each" = sum(amount where is_promo or (not is_test and status = 'paid') over last 30 days) / {typed_players}
      show "Weekly" = sum(amount where status = 'paid' and not is_test or is_promo over last 7 days)
      """
    real = "status = 'paid' and not is_test"
    stdout = """
      a:1:16: note: this is almost [revenue], but it filters on `{real} or is_promo` instead of `{real}`
      a:2:15: note: this is almost [arpu], but it filters on `{real} or is_promo` instead of `{real}`
      0 replacements and 2 notes in 1 report{checked}
      """
    expect run_on(store, report, "--check") == CommandResult { exit_code: 3, stdout }
  })
}

test "so is a missing `or`, and a filter's name still goes beside an extra one" with scenarios {
  with_tool(() => {
    metrics = """
      metric sales = sum(amount where (paid and not is_test) or promo)
      metric whale = spend > 1000 and verified
      """
    report = """
      show "No promos" = sum(amount where not is_test and paid)
      show "Two away" = sum(amount where not is_test and paid and eu)
      show "Invited" = count(where verified and spend > 1000 or invited)
      """
    stdout = """
      a:1:20: note: this is almost [sales], but it filters on `paid and not is_test` instead of `paid and not is_test or promo`
      a:3:30: replaced with [whale]
      1 replacement and 1 note in 1 report{checked}
      """
    expect run_on(metrics, report, "--check") == CommandResult { exit_code: 3, stdout }
  })
}
