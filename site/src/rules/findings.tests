import ./carry_over
import ./clause { Condition, Test }
import ./helpers { Sketch, drawn, graphics_is, inventory_of, machine, rule_of }
import ./inventory { Role }
import ./next_check

test "given room, only a machine with a fine twin is missed" (sketches: List<Sketch>) {
  inventory = drawn(sketches.first_items(12))
  findings = find(inventory, [], Limits { clauses: 6, conditions: 3 })
  for at, sketch in sketches.first_items(12) {
    has_fine_twin = sketches.first_items(12).has(Sketch { ..sketch, mark: :fine })
    is_missed = findings.missed.any(each => each.name == "pc{at}")

    // Six clauses may not be enough for more than six machines.
    if inventory.count(:needy) <= 6 {
      expect is_missed == (sketch.mark == :needy and has_fine_twin)
    }
  }
}

test "rivals are short, explain as much, and differ" (sketches: List<Sketch>, limits: Limits) {
  inventory = drawn(sketches.first_items(20))
  findings = find(inventory, [], limits)
  for at, each in findings.rules {
    expect each.grown.size <= limits.clauses
    expect each.grown.all(clause => 1 <= clause.conditions.size <= limits.conditions)
    expect each.missed(inventory.machines) == findings.missed
    for earlier in findings.rules[..at] {
      expect earlier.affected(inventory.machines) != each.affected(inventory.machines)
    }
  }
}

test "the search suggests nothing that has to be thrown out" (
  sketches: List<Sketch>,
  limits: Limits,
) {
  inventory = drawn(sketches.first_items(20))
  suggested = rivals.search(inventory, [], limits)
  for at, grown in suggested {
    expect grown.all(clause => is_safe(clause, inventory))
    expect growth.screened(inventory, [], grown, limits) == grown
    expect at == 0 or rule_of(grown).is_rival_of(rule_of(suggested[0]), inventory.machines)
  }
}

test "with room for one clause, the one that explains more machines is proposed" {
  inventory = inventory_of([
    machine("a", "AMD", "4", :needy),
    machine("b", "VIA", "4", :needy),
    machine("c", "VIA", "4", :needy),
    machine("d", "Intel", "4", :fine),
    machine("e", "SiS", "4", :fine),
  ])

  findings = find(inventory, [], Limits { clauses: 1, conditions: 1 })
  expect findings.rule().text() == "Graphics is VIA"
  expect findings.missed.map(each => each.name) == ["a"]
  expect find(inventory, [], Limits { conditions: 1 }).rule().text()
    == "Graphics is AMD\nor Graphics is VIA"
}

test "the rule is grown around a locked clause, and not around one that's set aside" {
  inventory = inventory_of([
    machine("a", "AMD", "2", :needy),
    machine("b", "VIA", "2", :needy),
    machine("c", "AMD", "8", :fine),
  ])

  expect find(inventory, [graphics_is("VIA")], Limits {}).rule().text()
    == "Graphics is VIA\nor Memory is at most 2"
  expect find(inventory, [graphics_is("AMD")], Limits {}).rule().text() == "Memory is at most 2"
}

test "an inventory with no machines or no hardware gets an empty rule" {
  expect find(inventory_of([]), [], Limits {}).rule().clauses().is_empty()
  bare = Inventory { ..inventory_of([machine("a", "AMD", "2", :needy)]), columns: [] }
  expect find(bare, [], Limits {}).missed.size == 1
}

// The beam search gives up after thirty kinds of machine, and one condition explains none of these.
fn thirty_hard_cases() -> List<Machine> {
  List.filled_by(30, n => n + 1).flat_map(n => [
    machine("needy {n}", "G{n}", "{2 * n}", :needy),
    machine("same graphics {n}", "G{n}", "0", :fine),
    machine("same memory {n}", "Intel", "{2 * n}", :fine),
  ])
}

test "the rule isn't left empty when the beam search gives up" {
  inventory = inventory_of(thirty_hard_cases() + [machine("last", "VIA", "0", :needy)])
  expect rivals.search(inventory, [], Limits { conditions: 1 }) == [[]]
  expect find(inventory, [], Limits { conditions: 1 }).rule().text() == "Graphics is VIA"
}

test "a clause that the beam search overlooked is added to the rivals too" {
  first = [machine("first", "SiS", "7", :needy), machine("untested", "SiS", "0", :untested)]
  inventory = inventory_of(first + thirty_hard_cases() + [machine("last", "VIA", "0", :needy)])
  expect find(inventory, [], Limits { conditions: 1 }).rules.map(each => each.text())
    == ["Graphics is SiS\nor Graphics is VIA", "Memory is 7\nor Graphics is VIA"]
}

// Returns all that the page concludes, by the machines' names.
fn conclusions(inventory: Inventory, locked: [Clause]) -> List<Text> {
  found = find(inventory, locked, Limits {})
  next = next_check.suggest(inventory, found.rules, Set())
  lists = found.rules.map(rule => inventory.machines.filter(it => rule.includes(it)))
    + found.contradictions.map(each => each.needy + each.fine)
  lists.map(machines => machines.map(it => it.name).join(" "))
    + found.contradictions.flat_map(each => each.clues(inventory))
    + [if next is some(it) { "{it.machine.name} has {it.twins} twins" } else { "" }]
}

test "zeros at the end of a number or a version change nothing" (
  rows: List<(Sketch, Bool)>,
  is_version: Bool,
  lock: (Bool, Bool)?,
) {
  var plain = drawn(rows.first_items(12).map(row => row.0))
  plain.set_role("Memory", if is_version { Role.version } else { :number })
  var padded = copy plain
  for at, edit each in padded.machines {
    if rows[at].1 { each.cells["Memory"] += ".0" }
  }

  var plain_locks = List<Clause>(), padded_locks = List<Clause>()
  if lock is some((is_denied, is_padded)) {
    condition = Condition {
      column: "Memory",
      test: if is_denied { Test.different } else { :equal },
      value: "2",
    }

    plain_locks.push(Clause { conditions: [condition] })
    padded_locks.push(Clause {
      conditions: [Condition { ..condition, value: if is_padded { "2.00" } else { "2" } }],
    })
  }

  expect conclusions(padded, padded_locks) == conclusions(plain, plain_locks)

  var unmarked = copy padded
  for edit each in unmarked.machines { each.mark = :untested }
  expect carry_over.with_earlier_marks(unmarked, plain, :mine) == padded
}
