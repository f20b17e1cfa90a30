// Everything that the technician has entered. The rule isn't here, since it follows from this.
import json { Json }
import ../search/rivals { Limits }
import ./clause { Clause }
import ./inventory { Column, Inventory, Machine, Mark, Role }
import ./renaming { Rename }
import ./schools { Schools }

// Other files can only change a project by `apply`, so its claims cover every button on the page.
pub type Project {
  pub readonly inventory: Inventory,
  pub readonly locked: List<Clause> = [],
  pub readonly limits: Limits = Limits {},
  pub readonly is_sample: Bool = false,
}

pub Project is Json

// Whose mark wins where a file disagrees with the technician about the same machine.
pub table Winner | title: Str {
  mine           | "Keep my marks"
  file           | "Take the file's marks"
}

// Clauses and machines are named and not numbered, since another tab may have moved them.
pub type Change =
  | mark(names: List<Text>, mark: Mark)
  | answer(marks: Map<Text, Mark>, winner: Winner)
  | set_role(column: Text, role: Role)
  | rename(Rename)
  | set_limits(Limits)
  | lock(List<Clause>)
  | unlock(Clause)
  | edit_clause(before: Clause, after: Clause)
  | update_inventory(Inventory, Winner)
  | start_over(inventory: Inventory, is_sample: Bool)

pub fn Project.of_sample(inventory: Inventory) -> Project { Project { inventory, is_sample: true } }

// Whether the technician is asking for this very clause to go, or for everything to.
spec fn Change.gives_up(self, clause: Clause) -> Bool {
  match self {
    :unlock(chosen) | :edit_clause(chosen, _) => chosen == clause
    :start_over(_, _) => true
    else => false
  }
}

// Whether the technician is asking for this very clause to be locked.
spec fn Change.asks_for(self, clause: Clause) -> Bool {
  match self {
    :lock(clauses) => clauses.has(clause)
    :edit_clause(_, after) => after == clause
    else => false
  }
}

pub fn Project.apply(edit self, change: Change) {
  claim every clause: Clause {
    @locked.has(clause)
      == (change.asks_for(clause) or (old @locked.has(clause) and not change.gives_up(clause)))
  }

  claim match change {
    :mark(names, mark) => lands_on(names, mark, old @inventory, @inventory)
    :answer(marks, winner) => is_answered(marks, winner, old @inventory, @inventory)
    :set_role(name, role) => has_new_role(name, role, old @inventory, @inventory)
    :rename(asked) => match asked.verdict(old @inventory, old @locked) {
      :allowed(plan) => plan.is_carried_out(old @inventory, @inventory)
      :refused(_) => identical(self, old self)
    }
    :update_inventory(next, winner) => carries_marks(old @inventory, next, winner, @inventory)
    :start_over(inventory, _) => identical(@inventory, inventory)
    else => identical(@inventory, old @inventory)
  }

  claim @limits == match change {
    :set_limits(limits) => limits
    :start_over(_, _) => Limits {}
    else => old @limits
  }

  // A real inventory never passes for the sample, whose checks can be made up.
  claim @is_sample == match change {
    :start_over(_, is_sample) => is_sample
    :update_inventory(_, _) => false
    else => old @is_sample
  }

  match change {
    :mark(names, mark) => set_marks(edit @inventory, Set.of(names), mark)
    :answer(marks, winner) => @inventory = with_answers(@inventory, marks, winner)
    :set_role(name, role) => @inventory.set_role(name, role)
    :rename(asked) => if asked.verdict(@inventory, @locked) is :allowed(plan) {
      @inventory = plan.applied_to(@inventory)
    }
    :set_limits(limits) => @limits = limits
    :lock(clauses) => @locked.append(clauses.filter(clause => not @locked.has(clause)))
    :unlock(clause) => @locked.retain(other => other != clause)
    :edit_clause(before, after) => @locked = with_edit(@locked, before, after)
    :update_inventory(next, winner) => {
      @inventory = with_earlier_marks(next, @inventory, winner)
      @is_sample = false
    }
    :start_over(inventory, is_sample) => self = Project { inventory, is_sample }
  }
}

spec fn differs_only_in_marks(before: Inventory, after: Inventory) -> Bool {
  identical(after, Inventory { ..before, machines: after.machines })
    and after.machines.size == before.machines.size
    and every at, machine in before.machines {
      identical(after.machines[at], Machine { ..machine, mark: after.machines[at].mark })
    }
}

spec fn lands_on(names: [Text], mark: Mark, before: Inventory, after: Inventory) -> Bool {
  differs_only_in_marks(before, after) and every at, machine in before.machines {
    after.machines[at].mark == if names.has(machine.name) { mark } else { machine.mark }
  }
}

spec fn has_new_role(name: Text, role: Role, before: Inventory, after: Inventory) -> Bool {
  identical(after, Inventory { ..before, columns: after.columns })
    and after.columns.size == before.columns.size
    and every at, column in before.columns {
      after.columns[at] == if column.name == name { Column { name, role } } else { column }
    }
}

fn set_marks(edit inventory: Inventory, names: Set<Text>, mark: Mark) {
  for edit machine in inventory.machines {
    if names.has(machine.name) { machine.mark = mark }
  }
}

// Only an answered machine changes, and one that's been checked only if the file's mark was chosen.
spec fn is_answered(
  marks: Map<Text, Mark>,
  winner: Winner,
  before: Inventory,
  after: Inventory,
) -> Bool {
  opaque

  differs_only_in_marks(before, after) and every at, machine in before.machines {
    is_kept = not marks.has(machine.name) or (machine.mark != :untested and winner == :mine)
    if is_kept {
      after.machines[at].mark == machine.mark
    } else {
      marks.get(machine.name) == after.machines[at].mark
    }
  }
}

fn with_answers(take inventory: Inventory, marks: Map<Text, Mark>, winner: Winner) -> Inventory {
  claim is_answered(marks, winner, old inventory, result)

  for edit machine in inventory.machines { machine.mark = mark_after(machine, marks, winner) }
  inventory
}

fn mark_after(machine: Machine, marks: Map<Text, Mark>, winner: Winner) -> Mark {
  answer = marks.get(machine.name) else return machine.mark
  if machine.mark == :untested or winner == :file { answer } else { machine.mark }
}

// Returns the machines that these answers will give this mark, which the review counts.
pub fn becoming(
  mark: Mark,
  inventory: Inventory,
  marks: Map<Text, Mark>,
  winner: Winner,
) -> List<Machine> {
  // None is listed twice, so its size can be shown as a figure.
  claim result.size == inventory.machines.count(it => result.has(it))

  inventory.machines.filter(it => it.mark != mark and mark_after(it, marks, winner) == mark)
}

// The review's lists have just the machines whose marks change.
pub proof fn changes_as_reviewed(
  marks: Map<Text, Mark>,
  winner: Winner,
  before: Inventory,
  after: Inventory,
) {
  require is_answered(marks, winner, before, after)
  claim every mark: Mark {
    every at, machine in before.machines {
      becoming(mark, before, marks, winner).has(machine)
        == (machine.mark != mark and after.machines[at].mark == mark)
    }
  }

  // A check is never undone without a word, or unless that was chosen.
  claim every at, machine in before.machines {
    if machine.mark != :untested and after.machines[at].mark != machine.mark {
      winner == :file and disagreeing(before, marks).has(machine)
    }
  }
}

pub fn disagreeing(inventory: Inventory, marks: Map<Text, Mark>) -> List<Machine> {
  inventory.machines.filter(it => {
    it.mark != :untested and marks.get(it.name) is some(answer) and answer != it.mark
  })
}

// An edited clause keeps its place. It ends up locked, or the next mark would erase the edit.
fn with_edit(locked: [Clause], before: Clause, after: Clause) -> List<Clause> {
  if locked.has(after) {
    return locked.filter(other => other != before or other == after)
  }

  if not locked.has(before) { return locked + [after] }
  locked.map(other => if other == before { after } else { other })
}

// The two have the same name, and are in the same school if both inventories give one.
spec fn is_namesake(earlier: Inventory, before: Machine, next: Inventory, now: Machine) -> Bool {
  before.name == now.name and Schools(earlier, next).are_same(before, now)
}

// They also match in every hardware column of `next` that `earlier` has too. There has to be such a
// column.
spec fn is_same_machine(
  earlier: Inventory,
  before: Machine,
  next: Inventory,
  now: Machine,
) -> Bool {
  opaque

  is_namesake(earlier, before, next, now)
    and (any column in next.columns { is_compared(column, earlier) })
    and every column in next.columns {
      not is_compared(column, earlier) or column.is_same_in(before, now)
    }
}

spec fn is_compared(column: Column, earlier: Inventory) -> Bool {
  column.role != :label and any other in earlier.columns { other.name == column.name }
}

spec fn carries_marks(
  earlier: Inventory,
  next: Inventory,
  winner: Winner,
  loaded: Inventory,
) -> Bool {
  differs_only_in_marks(next, loaded) and every at, machine in next.machines {
    is_carried(earlier, next, winner, machine, loaded.machines[at].mark)
  }
}

// No mark is made up, and none that still applies is lost, unless the file's was chosen over it.
spec fn is_carried(
  earlier: Inventory,
  next: Inventory,
  winner: Winner,
  machine: Machine,
  mark: Mark,
) -> Bool {
  if winner == :file and machine.mark != :untested { return mark == machine.mark }

  has_a_source = any before in earlier.machines {
    is_same_machine(earlier, before, next, machine)
      and before.mark != :untested
      and before.mark == mark
  }

  loses_none = every before in earlier.machines {
    not is_same_machine(earlier, before, next, machine)
      or before.mark == :untested
      or before.mark == mark
  }

  (mark == machine.mark or has_a_source) and (loses_none or not earlier.has_distinct_names())
}

// What two inventories both say about a machine.
data Common { schools: Schools, hardware: List<Column> }

spec fn Common.is_of(self, earlier: Inventory, next: Inventory) -> Bool {
  identical(@schools, Schools(earlier, next)) and every column: Column {
    @hardware.has(column) == (next.columns.has(column) and is_compared(column, earlier))
  }
}

fn Common.new(earlier: Inventory, next: Inventory) -> Common {
  claim result.is_of(earlier, next)

  Common {
    schools: Schools(earlier, next),
    hardware: next.hardware_columns().filter(column => earlier.has_column(column.name)),
  }
}

// A check says nothing about a machine in another school, or one that has had a part replaced.
fn Common.is_unchanged(self, before: Machine, now: Machine) -> Bool {
  @schools.are_same(before, now)
    and not @hardware.is_empty()
    and @hardware.all(column => column.is_same_in(before, now))
}

fn Common.is_among(self, before: Machine, named: Map<Text, List<Machine>>) -> Bool {
  named.get(before.name) is some(namesakes) and namesakes.any(now => @is_unchanged(before, now))
}

proof fn Common.compares_rightly(
  self,
  earlier: Inventory,
  before: Machine,
  next: Inventory,
  now: Machine,
) {
  require @is_of(earlier, next)
  claim is_same_machine(earlier, before, next, now)
    == (before.name == now.name and @is_unchanged(before, now))
}

pub fn with_earlier_marks(take next: Inventory, earlier: Inventory, winner: Winner) -> Inventory {
  claim carries_marks(earlier, old next, winner, result)

  // Whatever a file says, it only undoes a check of the same machine if that was chosen.
  claim if winner == :mine and earlier.has_distinct_names() {
    every before in earlier.machines {
      every at, now in old next.machines {
        if before.mark != :untested and is_same_machine(earlier, before, old next, now) {
          result.machines[at].mark == before.mark
        }
      }
    }
  }

  common = Common(earlier, next)
  known = Map.of(earlier.machines, machine => (machine.name, machine))
  for at, edit machine in next.machines {
    invariant every row, now in old next.machines {
      if row < at {
        is_carried(earlier, old next, winner, now, next.machines[row].mark)
      } else {
        next.machines[row].mark == now.mark
      }
    }

    before = known.get(machine.name) else continue
    proof common.compares_rightly(earlier, before, old next, machine)
    is_wanted = before.mark != :untested and (winner == :mine or machine.mark == :untested)
    if is_wanted and common.is_unchanged(before, machine) { machine.mark = before.mark }
  }

  next
}

// The checked machines of an earlier inventory whose marks a newer one doesn't have. One that's
// `overruled` is still there, unchanged, and one that's `lost` isn't.
pub data Unkept { overruled: List<Machine>, lost: List<Machine> }

spec fn has_its_mark(earlier: Inventory, before: Machine, loaded: Inventory) -> Bool {
  any now in loaded.machines {
    is_namesake(earlier, before, loaded, now) and now.mark == before.mark
  }
}

spec fn is_still_there(earlier: Inventory, before: Machine, loaded: Inventory) -> Bool {
  any now in loaded.machines { is_same_machine(earlier, before, loaded, now) }
}

pub fn unkept_marks(earlier: Inventory, loaded: Inventory) -> Unkept {
  // No check goes without a word, and there's no false alarm.
  spec gone =
    earlier.machines.filter(it => it.mark != :untested and not has_its_mark(earlier, it, loaded))
  claim identical(result.overruled, gone.filter(it => is_still_there(earlier, it, loaded)))
  claim identical(result.lost, gone.filter(it => not is_still_there(earlier, it, loaded)))

  common = Common(earlier, loaded)
  schools = common.schools
  marks = Set.of(loaded.machines.map(it => (it.name, schools.of_next(it), it.mark)))
  prove every before: Machine {
    has_its_mark(earlier, before, loaded)
      == marks.has((before.name, schools.of_earlier(before), before.mark))
  }

  unkept = earlier.machines.filter(it => {
    it.mark != :untested and not marks.has((it.name, schools.of_earlier(it), it.mark))
  })

  named = loaded.machines.group_by(machine => machine.name)
  prove every before in unkept {
    every now in loaded.machines {
      is_same_machine(earlier, before, loaded, now)
        == (before.name == now.name and common.is_unchanged(before, now))
    }
  } by {
    common.compares_rightly(earlier, before, loaded, now)
  }

  prove identical(unkept, gone)
  prove every now in loaded.machines {
    named.get(now.name) is some(namesakes) and any each in namesakes { identical(each, now) }
  }

  prove every name, namesakes in named {
    every each in namesakes {
      each.name == name and any now in loaded.machines { identical(each, now) }
    }
  }

  prove every before in unkept {
    is_still_there(earlier, before, loaded) == common.is_among(before, named)
  }

  Unkept {
    overruled: unkept.filter(machine => common.is_among(machine, named)),
    lost: unkept.filter(machine => not common.is_among(machine, named)),
  }
}

// Returns the earlier hardware columns in which a replaced part wouldn't be noticed.
pub fn uncompared_columns(earlier: Inventory, next: Inventory) -> List<Text> {
  compared = next.hardware_columns().map(column => column.name)
  earlier.hardware_columns().map(column => column.name).filter(name => not compared.has(name))
}
