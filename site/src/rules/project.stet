// Everything that the technician has entered. The rule isn't here, since it follows from this.
import json { Json }
import ../search/rivals { Limits }
import ./answered_marks { is_answered, with_answers }
import ./carry_over { carries_marks, with_earlier_marks }
import ./clause { Clause }
import ./inventory { Column, Inventory, Machine, Mark, Role, Winner, differs_only_in_marks }
import ./renaming { Rename }

// Other files can only change a project by `apply`, so its claims cover every button on the page.
pub type Project {
  pub readonly inventory: Inventory,
  pub readonly locked: List<Clause> = [],
  pub readonly limits: Limits = Limits {},
  pub readonly is_sample: Bool = false,
}

pub Project is Json

// Clauses and machines are named and not numbered, since another tab may have moved them.
pub type Change =
  | mark(names: List<Text>, mark: Mark)
  | answer(marks: Map<Text, Mark>, winner: Winner)
  | set_role(column: Text, role: Role)
  | rename(Rename)
  | set_limits(Limits)
  | lock(List<Clause>)
  | unlock(Clause)
  | edit_clause(before: Clause, after: Clause)
  | update_inventory(Inventory, Winner)
  | start_over(inventory: Inventory, is_sample: Bool)

pub fn Project.new(inventory: Inventory, is_sample: Bool = false) -> Project {
  Project { inventory, is_sample }
}

// Whether the technician is asking for this very clause to go, or for everything to.
spec fn Change.gives_up(self, clause: Clause) -> Bool {
  match self {
    :unlock(chosen) | :edit_clause(chosen, _) => chosen == clause
    :start_over(_, _) => true
    else => false
  }
}

// Whether the technician is asking for this very clause to be locked.
spec fn Change.asks_for(self, clause: Clause) -> Bool {
  match self {
    :lock(clauses) => clauses.has(clause)
    :edit_clause(_, after) => after == clause
    else => false
  }
}

pub fn Project.apply(edit self, change: Change) {
  claim every clause: Clause {
    @locked.has(clause)
      == (change.asks_for(clause) or (old @locked.has(clause) and not change.gives_up(clause)))
  }

  claim match change {
    :mark(names, mark) => lands_on(names, mark, old @inventory, @inventory)
    :answer(marks, winner) => is_answered(marks, winner, old @inventory, @inventory)
    :set_role(name, role) => has_new_role(name, role, old @inventory, @inventory)
    :rename(asked) => match asked.verdict(old @inventory, old @locked) {
      :allowed(plan) => plan.is_carried_out(old @inventory, @inventory)
      :refused(_) => identical(self, old self)
    }
    :update_inventory(next, winner) => carries_marks(old @inventory, next, winner, @inventory)
    :start_over(inventory, _) => identical(@inventory, inventory)
    else => identical(@inventory, old @inventory)
  }

  claim @limits == match change {
    :set_limits(limits) => limits
    :start_over(_, _) => Limits {}
    else => old @limits
  }

  // A real inventory never passes for the sample, whose checks can be made up.
  claim @is_sample == match change {
    :start_over(_, is_sample) => is_sample
    :update_inventory(_, _) => false
    else => old @is_sample
  }

  match change {
    :mark(names, mark) => set_marks(edit @inventory, Set.of(names), mark)
    :answer(marks, winner) => @inventory = with_answers(@inventory, marks, winner)
    :set_role(name, role) => @inventory.set_role(name, role)
    :rename(asked) => if asked.verdict(@inventory, @locked) is :allowed(plan) {
      @inventory = plan.applied_to(@inventory)
    }
    :set_limits(limits) => @limits = limits
    :lock(clauses) => @locked.append(clauses.filter(clause => not @locked.has(clause)))
    :unlock(clause) => @locked.retain(other => other != clause)
    :edit_clause(before, after) => @locked = with_edit(@locked, before, after)
    :update_inventory(next, winner) => {
      @inventory = with_earlier_marks(next, @inventory, winner)
      @is_sample = false
    }
    :start_over(inventory, is_sample) => self = Project { inventory, is_sample }
  }
}

spec fn lands_on(names: [Text], mark: Mark, before: Inventory, after: Inventory) -> Bool {
  differs_only_in_marks(before, after) and every at, machine in before.machines {
    after.machines[at].mark == if names.has(machine.name) { mark } else { machine.mark }
  }
}

spec fn has_new_role(name: Text, role: Role, before: Inventory, after: Inventory) -> Bool {
  identical(after, Inventory { ..before, columns: after.columns })
    and after.columns.size == before.columns.size
    and every at, column in before.columns {
      after.columns[at] == if column.name == name { Column { name, role } } else { column }
    }
}

fn set_marks(edit inventory: Inventory, names: Set<Text>, mark: Mark) {
  for edit machine in inventory.machines {
    if names.has(machine.name) { machine.mark = mark }
  }
}

// An edited clause keeps its place. It ends up locked, or the next mark would erase the edit.
fn with_edit(locked: [Clause], before: Clause, after: Clause) -> List<Clause> {
  if locked.has(after) {
    return locked.filter(other => other != before or other == after)
  }

  if not locked.has(before) { return locked + [after] }
  locked.map(other => if other == before { after } else { other })
}
