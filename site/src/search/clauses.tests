import ../rules/helpers { columns, inventory_of, machine }
import ../rules/inventory { Machine }

fn grown(machines: [Machine], most_conditions: Int) -> List<Text> {
  puzzle = Puzzle(inventory_of(machines), [])
  grow(puzzle, most_conditions).map(candidate => candidate.clause(puzzle).text(columns()))
}

fn needs_two_conditions() -> List<Machine> {
  [
    machine("a", "Intel", "2", :needy),
    machine("b", "Intel", "4", :needy),
    machine("c", "Intel", "8", :fine),
    machine("d", "AMD", "2", :fine),
    machine("e", "AMD", "4", :fine),
  ]
}

test "the clause that explains the most comes first" {
  expect grown(needs_two_conditions(), 3)[0] == "Graphics is Intel and Memory is at most 4"
}

test "no clause is longer than the limit" { expect grown(needs_two_conditions(), 1).is_empty() }

test "a clause has no needless condition" {
  machines = [machine("a", "Intel", "2", :needy), machine("b", "AMD", "2", :fine)]
  expect grown(machines, 3) == ["Graphics is Intel"]
}
