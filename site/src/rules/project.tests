import ./helpers { graphics_is, inventory_of, machine }

fn marks(project: Project) -> List<Mark> { project.inventory.machines.map(each => each.mark) }

test "only the named machines are marked" {
  machines = ["a", "b", "c"].map(name => machine(name, "AMD", "4", :untested))
  var project = Project(inventory_of(machines))
  project.apply(:mark(["a", "c", "gone"], :needy))
  expect marks(project) == [:needy, :untested, :needy]
}

test "an edited clause keeps its place, and no clause is locked twice" {
  (amd, intel, via) = (graphics_is("AMD"), graphics_is("Intel"), graphics_is("VIA"))
  var project = Project(inventory_of([]))
  for clause in [amd, intel, amd] { project.apply(:lock([clause])) }
  project.apply(:edit_clause(amd, via))
  expect project.locked == [via, intel]
  project.apply(:edit_clause(via, via))
  expect project.locked == [via, intel]
  project.apply(:edit_clause(via, intel))
  expect project.locked == [intel]
  project.apply(:edit_clause(amd, via))
  project.apply(:unlock(intel))
  expect project.locked == [via]
}

test "an updated inventory keeps the marks of machines that haven't changed" {
  earlier = inventory_of([
    machine("moved", "AMD", "4", :needy),
    machine("repaired", "AMD", "4", :needy),
    machine("retested", "AMD", "4", :needy),
  ])

  var project = Project(earlier, is_sample: true)
  winner = each(Winner.mine, :file)
  project.apply(
    :update_inventory(
      inventory_of([
        machine("new", "AMD", "4", :untested),
        machine("moved", "AMD", "4", :untested, room: "9-Z"),
        machine("repaired", "Intel", "4", :untested),
        machine("retested", "AMD", "4", :fine),
      ]),
      winner,
    )
  )

  expect marks(project)
    == [:untested, :needy, :untested, if winner == :file { :fine } else { :needy }]
  expect not project.is_sample
}

test "a project reads back as it was saved" (project: Project) {
  expect json.try_decode<Project>(json.encode(project)) == project
}
