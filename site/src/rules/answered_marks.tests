import ./helpers { inventory_of, machine }
import ./project { Project }

test "answers change just the marks that are counted beforehand" {
  earlier = inventory_of([
    machine("new", "AMD", "4", :untested),
    machine("agreed", "AMD", "4", :needy),
    machine("opposed", "AMD", "4", :fine),
    machine("unnamed", "AMD", "4", :untested),
  ])

  var project = Project(earlier, is_sample: true)
  answers = Map.of(["new", "agreed", "opposed", "gone"], name => (Text(name), Mark.needy))
  winner = each(Winner.mine, :file)
  expect disagreeing(project.inventory, answers).map(it => it.name) == ["opposed"]
  expect becoming(:needy, project.inventory, answers, winner).size
    == if winner == :file { 2 } else { 1 }
  expect becoming(:fine, project.inventory, answers, winner).is_empty()
  project.apply(:answer(answers, winner))
  expect project.inventory.machines.map(it => it.mark)
    == [:needy, :needy, if winner == :file { :needy } else { :fine }, :untested]
  expect project.is_sample
}
