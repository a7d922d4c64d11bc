// The terms of a sum, a product or a filter, with their order forgotten.
import ./pool { Formula, TooLarge }

pub data Entry { formula: Formula, count: Int }

// The entries are sorted and merged, so two bags are `==` if they hold the same terms. Repeats are
// counted and not listed, since each of a few aliases can double a formula's length.
pub type Bag { pub readonly entries: List<Entry> }
  claim is_sorted_and_merged(@entries)

spec fn is_sorted_and_merged(entries: [Entry]) -> Bool {
  every j, entry in entries {
    entry.count > 0 and every i in 0..j { entries[i].formula < entry.formula }
  }
}

// How many times the entries have the formula, in all.
pub spec fn times(entries: [Entry], formula: Formula) -> Int {
  entries.sum(entry => if entry.formula == formula { entry.count } else { 0 })
}

pub spec fn lists(entries: [Entry], formula: Formula) -> Bool {
  any entry in entries { entry.formula == formula }
}

pub fn Bag.empty() -> Bag { Bag { entries: [] } }

pub fn Bag.single(formula: Formula) -> Bag { Bag { entries: [Entry { formula, count: 1 }] } }

pub fn Bag.of(formulas: [Formula]) -> Bag {
  claim if succeeds {
    every formula: Formula { lists(result.entries, formula) == formulas.has(formula) }
  }

  Bag.of_entries(formulas.map(formula => Entry { formula, count: 1 }))
}

pub fn Bag.union(bags: [Bag]) -> Bag {
  claim if succeeds {
    every formula: Formula {
      times(result.entries, formula) == bags.sum(bag => times(bag.entries, formula))
    }
  }

  prove every formula: Formula {
    times(bags.flat_map(bag => bag.entries), formula)
      == bags.sum(bag => times(bag.entries, formula))
  } by {
    times_in_all(bags, formula)
  }

  Bag.of_entries(bags.flat_map(bag => bag.entries))
}

proof fn times_in_all(bags: [Bag], formula: Formula) {
  claim times(bags.flat_map(bag => bag.entries), formula)
    == bags.sum(bag => times(bag.entries, formula))
}

pub fn Bag.of_entries(take unsorted: List<Entry>) -> Bag {
  proved require every entry in unsorted { entry.count > 0 }

  // No term is lost, added or repeated.
  claim if succeeds {
    every formula: Formula {
      times(result.entries, formula) == times(old unsorted, formula)
    }
  }

  claim if succeeds {
    every formula: Formula {
      lists(result.entries, formula) == lists(old unsorted, formula)
    }
  }

  unsorted.sort_by(entry => entry.formula)
  var entries = List<Entry>()
  for done, entry in unsorted {
    invariant every formula: Formula { times(entries, formula) == times(unsorted[..done], formula) }
    invariant every formula: Formula { lists(entries, formula) == lists(unsorted[..done], formula) }
    invariant every kept in entries {
      every later in unsorted[done..] { kept.formula <= later.formula }
    }

    if edit entries.last() is some(last) and last.formula == entry.formula {
      last.count = last.count.checked_add(entry.count) else fail TooLarge {}
    } else if entry.count > 0 {
      entries.push(entry)
    }
  }

  Bag { entries }
}

pub fn Bag.is_empty(self) -> Bool { @entries.is_empty() }

// Counts repeats too.
pub fn Bag.size(self) -> Int { @entries.sum(entry => entry.count) }

// Lists each term once.
pub fn Bag.formulas(self) -> List<Formula> { @entries.map(entry => entry.formula) }

// Returns the term, if there's exactly one.
pub fn Bag.only(self) -> Formula? {
  if @entries is [entry] and entry.count == 1 { entry.formula } else { none }
}

pub fn Bag.count(self, formula: Formula) -> Int {
  at = @entries.partition_point(entry => entry.formula < formula)
  if @entries.get(at) is some(entry) and entry.formula == formula { entry.count } else { 0 }
}

// Gives each term a new count. A term whose count isn't positive is dropped.
pub fn Bag.recounted(self, new_count: fn(Entry) -> Int) -> Bag {
  entries = @entries.map(entry => Entry { ..entry, count: new_count(entry) })
  Bag { entries: entries.filter(entry => entry.count > 0) }
}

pub fn Bag.distinct(self) -> Bag {
  claim result.entries == @entries.map(entry => Entry { ..entry, count: 1 })

  @recounted(_ => 1)
}

pub fn Bag.has(self, formula: Formula) -> Bool { @count(formula) > 0 }

pub fn Bag.has_all(self, other: Bag) -> Bool {
  other.entries.all(entry => @count(entry.formula) >= entry.count)
}

pub fn Bag.without(self, other: Bag) -> Bag {
  @recounted(entry => entry.count - other.count(entry.formula))
}
