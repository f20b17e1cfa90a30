// These compare the beam search with trying every clause, on every way to mark seven machines.
import ../rules/helpers { Sketch, drawn, rule_of }
import ../rules/inventory { Mark }

const fleet: List<Sketch> = [
  Sketch { graphics: :intel, memory: 1, is_4k: true, mark: :untested },
  Sketch { graphics: :intel, memory: 2, is_4k: true, mark: :untested },
  Sketch { graphics: :intel, memory: 2, is_4k: false, mark: :untested },
  Sketch { graphics: :intel, memory: 3, is_4k: false, mark: :untested },
  Sketch { graphics: :amd, memory: 1, is_4k: false, mark: :untested },
  Sketch { graphics: :amd, memory: 3, is_4k: true, mark: :untested },
  Sketch { graphics: :blank, memory: 2, is_4k: true, mark: :untested },
]

// For each condition, whether each machine of the fleet meets it.
const conditions: List<List<Bool>> = [
  fleet.map(each => each.graphics == :intel),
  fleet.map(each => each.graphics == :amd),
  fleet.map(each => each.graphics == :blank),
  fleet.map(each => each.memory == 1),
  fleet.map(each => each.memory == 2),
  fleet.map(each => each.memory == 3),
  fleet.map(each => each.memory <= 2),
  fleet.map(each => each.memory >= 2),
  fleet.map(each => each.is_4k),
  fleet.map(each => not each.is_4k),
]

fn markings() -> List<List<Mark>> {
  var all: List<List<Mark>> = [[]]
  for _ in fleet {
    all = all.flat_map(marks => Mark.all.map(mark => marks + [mark]))
  }

  all.filter(marks => marks.has(:needy) and marks.has(:fine))
}

// Returns which machines each rule includes.
fn searched(marks: [Mark], limits: Limits) -> List<List<Bool>> {
  inventory = drawn(List.filled_by(fleet.size, at => Sketch { ..fleet[at], mark: marks[at] }))
  search(inventory, [], limits).map(grown => {
    inventory.machines.map(machine => rule_of(grown).includes(machine))
  })
}

fn tally(included: [Bool], marks: [Mark], mark: Mark) -> Int {
  List.filled_by(fleet.size, at => included[at] and marks[at] == mark).count(it => it)
}

test "no clause of two conditions explains more than the one that's proposed" {
  set_time_limit(120s)
  pairs = conditions.flat_map(a => {
    conditions.map(b => List.filled_by(fleet.size, at => a[at] and b[at]))
  })

  for marks in markings() {
    safe = pairs.filter(pair => tally(pair, marks, :fine) == 0)
    explained = tally(searched(marks, Limits { clauses: 1, conditions: 2 })[0], marks, :needy)
    expect safe.all(pair => tally(pair, marks, :needy) <= explained)
  }
}

test "if two single conditions fit the marks and disagree, there's a rival" {
  set_time_limit(120s)
  var disputes = 0
  for marks in markings() {
    fitting = conditions.filter(each => {
      tally(each, marks, :fine) == 0
        and tally(each, marks, :needy) == marks.count(it => it == :needy)
    })

    if fitting.size < 2 { continue }
    disputes += 1
    expect Set.of(searched(marks, Limits {})).size >= 2
  }

  expect disputes > 100
}
