// Everything that the technician has entered. The rule isn't here, since it follows from this.
import json { Json }
import ../search/rivals { Limits }
import ./clause { Clause }
import ./inventory { Inventory, Mark, Role }

// Other files can only change a project by `apply`, so its claims cover every button on the page.
pub type Project {
  pub readonly inventory: Inventory,
  pub readonly locked: List<Clause> = [],
  pub readonly limits: Limits = Limits {},
  pub readonly is_sample: Bool = false,
}

pub Project is Json

// Clauses and machines are named and not numbered, since another tab may have moved them.
pub type Change =
  | mark(names: List<Text>, mark: Mark)
  | set_role(column: Text, role: Role)
  | set_limits(Limits)
  | lock(List<Clause>)
  | unlock(Clause)
  | edit_clause(before: Clause, after: Clause)
  | update_inventory(Inventory)
  | start_over(inventory: Inventory, is_sample: Bool)

pub fn Project.of_sample(inventory: Inventory) -> Project { Project { inventory, is_sample: true } }

// Whether the technician is asking for this very clause to go, or for everything to.
spec fn Change.gives_up(self, clause: Clause) -> Bool {
  match self {
    :unlock(chosen) | :edit_clause(chosen, _) => chosen == clause
    :start_over(_, _) => true
    else => false
  }
}

pub fn Project.apply(edit self, change: Change) {
  claim every clause in old @locked { @locked.has(clause) or change.gives_up(clause) }
  claim if change is :lock(clauses) {
    every clause in clauses { @locked.has(clause) }
  }

  claim if change is :edit_clause(_, after) { @locked.has(after) }

  match change {
    :mark(names, mark) => set_marks(edit @inventory, Set.of(names), mark)
    :set_role(name, role) => @inventory.set_role(name, role)
    :set_limits(limits) => @limits = limits
    :lock(clauses) => @locked.append(clauses.filter(clause => not @locked.has(clause)))
    :unlock(clause) => @locked.retain(other => other != clause)
    :edit_clause(before, after) => @locked = with_edit(@locked, before, after)
    :update_inventory(next) => {
      @inventory = with_earlier_marks(next, @inventory)
      @is_sample = false
    }
    :start_over(inventory, is_sample) => self = Project { inventory, is_sample }
  }
}

fn set_marks(edit inventory: Inventory, names: Set<Text>, mark: Mark) {
  for edit machine in inventory.machines {
    if names.has(machine.name) { machine.mark = mark }
  }
}

// An edited clause keeps its place. It ends up locked, or the next mark would erase the edit.
fn with_edit(locked: [Clause], before: Clause, after: Clause) -> List<Clause> {
  if locked.has(after) {
    return locked.filter(other => other != before or other == after)
  }

  if not locked.has(before) { return locked + [after] }
  locked.map(other => if other == before { after } else { other })
}

pub fn with_earlier_roles(take next: Inventory, earlier: Inventory) -> Inventory {
  for column in earlier.columns { next.set_role(column.name, column.role) }
  next
}

// A mark in the new file wins. An earlier one carries over only to a machine with the same name
// and hardware, since a check says nothing about a machine that has had a part replaced.
pub fn with_earlier_marks(take next: Inventory, earlier: Inventory) -> Inventory {
  shared =
    next.hardware_columns().filter(column => earlier.columns.any(it => it.name == column.name))
  if shared.is_empty() { return next }

  known = Map.of(earlier.machines, machine => (machine.name, machine))
  for edit machine in next.machines {
    before = known.get(machine.name) else continue
    is_unchanged = shared.all(column => before.cell(column.name) == machine.cell(column.name))
    if machine.mark == :untested and is_unchanged { machine.mark = before.mark }
  }

  next
}
