// Rule 9: where a copy and a near miss compete for a chain's terms, the copy loses only to a match
// that's as large, and never to a near miss that holds just a part of it.
import random
import server/scenarios { CommandResult, read_file, run_command }
import /src/catalog
import /src/main { run_on, with_tool }
import /src/rewrite
import /src/syntax { Chain }
import /src/testing/matches { invent_metrics, invent_terms, statements }
import /src/testing/runs { usual }

test "a near miss takes no terms from a copy, unless it holds all of it" with scenarios {
  with_tool(() => {
    metrics = """
      metric store_fee = 0.3 * sum(gross)
      metric royalty = 0.05 * sum(gross)
      metric costs = sum(fees) + sum(taxes)
      metric padded = sum(fees) + sum(taxes) + 500
      """
    report = """
      show "Fee after tax" = 0.3 * sum(gross) * (1 - 0.2)
      show "Padded" = sum(taxes) + sum(fees) + 600
      """
    note = "a:2:17: note: this is almost [padded], but it has the constant `600` instead of `500`"
    expect run_on(metrics, report) == CommandResult {
      stdout: "a:1:24: replaced with [store_fee]\n{note}\n1 replacement and 1 note in 1 report\n",
    }

    expect run_command("-c metrics a")
      == CommandResult { stdout: "{note}\n0 replacements and 1 note in 1 report\n" }
    expect read_file("a") == report.replace("0.3 * sum(gross)", "[store_fee]")
  })
}

test "of two ways to miss a metric, the larger is the one that competes with a copy" {
  more = "metric near = f(1) * a * b  metric smaller = f(2 + 3 + 4) * a"
  expect usual.run("f(0) * a * b * f(2 + 3 + 4)", more).notes()
    == ["near: it has the constant `2 + 3 + 4` instead of `1`"]
}

const padded = "metric padded = [costs] + 5"
const seven: List<Text> = ["padded: it has the constant `7` instead of `5`"]

test "a spare term doesn't take a copy out of a near miss that holds all of it" {
  expect usual.run(each("fees + taxes + fees + 7", "taxes + 7 + taxes + fees"), padded).notes()
    == seven
}

test "a near miss that holds one copy can't have part of a second" {
  expect usual.run("fees + fees + taxes + taxes + 7", "metric near = [costs] + fees + 5").text
    == "[costs] + [costs] + 7"
}

test "a near miss can't have part of a copy that's written with a group" {
  more = "metric three = a + b + c  metric near = a + b + 5"
  expect usual.run("a + b + c + (a + b) + c + 7 * 7", more).text == "[three] + [three] + 7 * 7"
}

test "a near miss can have a repeated term only if the copies don't need it" {
  more = "metric fixed = fees + rent  metric near = fees + a + 5"
  expect usual.run("fees + taxes + fees + a + 7", more).text == "fees + [costs] + a + 7"
  expect usual.run("fees + taxes + fees + rent + a + 7", more).text == "[costs] + [fixed] + a + 7"
}

test "a near miss that can do without a copy's term still holds its own copy" {
  expect usual.run("fees + taxes + 6 + rent + 7", "{padded} metric fixed = rent + 6").text
    == "fees + taxes + [fixed] + 7"
}

test "a copy that loses to another copy isn't in a near miss's way" {
  more = "{padded} metric other = a + b  metric loser = a + 7"
  expect usual.run("fees + taxes + 7 + a + b", more).text == "fees + taxes + 7 + [other]"
}

test "a near miss can't hold a copy by a condition that it doesn't need" {
  more = "metric small = a or f(2) metric big = f(2 + 2 + 2) or b metric near = a or f(2) or b"
  expect usual.run("a or b or f(2) or f(2 + 2 + 2) or x or y", more).text
    == "[small] or [big] or x or y"
}

test "a near miss still holds a copy whose condition it also has in a group" {
  expect usual.run(
    "a or (a or f(3)) or b or x or y",
    "metric small = a or b metric near = a or f(2) or b",
  ).notes() == ["near: it has the constant `3` instead of `2`"]
}

test "two near misses can't share out a copy" {
  more = "{padded} metric other = a + b  metric between = a + taxes  metric near = a + b + f(1)"
  expect usual.run("fees + taxes + 7 + a + b + f(2)", more).text == "[costs] + 7 + a + b + f(2)"
}

test "a copy loses only to a copy that's as large, or a near miss that holds it all" (seed: u64) {
  var rng = random.new(seed)
  for chain in Chain.all {
    operator = " {chain.operator} "
    metrics = invent_metrics(edit rng)
    official = catalog.parse(statements("metric _", metrics, operator))

    for _ in 0..10 {
      // The two columns keep the whole chain from being a match.
      terms = invent_terms(edit rng, rng.between(3, 8))
      source = "show 'it' = {(terms.map(term => term.text()) + ["x", "y"]).join(operator)}"
      after = rewrite.rewrite(official, source)
      expect rewrite.rewrite(official, after.text).text == after.text

      copies = metrics.filter(each => each.is_in(source))
      near_misses = metrics.flat_map(each => each.near_misses()).filter(each => each.is_in(source))
      named = copies.filter(each => after.text.contains("[{each.metric}]"))
      noted = near_misses.filter(each => after.findings.any(finding => each.is_noted_by(finding)))
      for exact in copies {
        expect named.any(other => other.beats(exact)) or noted.any(near => near.holds(exact))
      }

      // A near miss that's in no copy's way still goes by its size, and is left whole.
      for near in near_misses.filter(each => not copies.any(exact => each.splits(exact))) {
        expect (named + noted).any(other => other.beats(near))
        if noted.has(near) { expect near.is_in(after.text) }
      }
    }
  }
}
