// Gives one of a hardware column's values a new name, which may join it to another.
import ./clause { Clause, conditions_on }
import ./inventory { Column, Inventory, Machine }
import ./measure { are_same, value_of }
import ./rule { is_safe }
import ./spelling { spelling_among, spelling_key, tidy }

// What the technician asks for.
pub data Rename { column: Text, value: Text, typed: Text }

pub table Refusal | text: Str {
  not_hardware    | "This column isn't used as hardware."
  no_such_value   | "Choose one of the column's values."
  blank_name      | "The new name can't be blank, since blank means unknown."
  locked_spelling | "A locked clause has this value, and is never rewritten. Unlock it to change the spelling."
}

// What will be done. `name` is spelled as it will be in the cells.
pub data Plan { column: Column, value: Text, name: Text, is_joining: Bool }

pub type Verdict = allowed(Plan) | refused(Refusal)

// Returns the values that can be renamed. One that's written in several ways is listed once.
pub fn choices(inventory: Inventory, column: Column) -> List<Text> {
  filled = inventory.values_of(column).filter(value => not value.is_empty())
  filled.group_by(value => value_of(value, column.role.scale)).map((_, spellings) => spellings[0])
}

// The cell is filled, and is the same as the value by its column's use.
spec fn holds(machine: Machine, column: Column, value: Str) -> Bool {
  machine.cell(column.name) != "" and column.value_in(machine) == value_of(value, column.role.scale)
}

fn has_value(machine: Machine, column: Column, value: Str) -> Bool {
  cell = machine.cell(column.name)
  not cell.is_empty() and are_same(cell, value, column.role.scale)
}

pub fn count_with(inventory: Inventory, column: Column, value: Str) -> Int {
  claim result == inventory.machines.count(machine => holds(machine, column, value))

  inventory.machines.count(machine => has_value(machine, column, value))
}

spec fn is_match(name: Str, typed: Str, column: Column) -> Bool {
  spelling_key(name) == spelling_key(typed) or are_same(name, typed, column.role.scale)
}

// The machine has another of the column's values.
spec fn Plan.spares(self, machine: Machine) -> Bool {
  machine.cell(@column.name) != "" and not holds(machine, @column, @value)
}

pub fn Rename.verdict(self, inventory: Inventory, locked: [Clause]) -> Verdict {
  claim if result is :allowed(plan) {
    plan.column.name == @column
      and plan.value == @value
      and inventory.columns.has(plan.column)
      and plan.column.role != :label
      and not tidy(@typed).is_blank()
      and plan.name != ""
      and is_match(plan.name, tidy(@typed), plan.column)
  }

  // It joins another value just when the page says so, and then takes a spelling that's there.
  claim if result is :allowed(plan) {
    if plan.is_joining {
      any each in inventory.machines { plan.spares(each) and each.cell(@column) == plan.name }
    } else {
      every each in inventory.machines {
        not (plan.spares(each) and is_match(each.cell(@column), tidy(@typed), plan.column))
      }
    }
  }

  // Nothing is refused without cause.
  claim if result is :refused(why) {
    match why {
      :not_hardware => not inventory.is_hardware(@column)
      :no_such_value => @value == ""
        or every each in inventory.machines { each.cell(@column) != @value }
      :blank_name => tidy(@typed).is_blank()
      :locked_spelling => tidy(@typed) != @value
        and spelling_key(tidy(@typed)) == spelling_key(@value)
        and values_named_by(locked, @column).has(@value)
    }
  }

  column = inventory.columns.first_where(it => it.name == @column and it.is_hardware())
    else return :refused(:not_hardware)
  if count_with(inventory, column, @value) == 0 { return :refused(:no_such_value) }

  typed = tidy(@typed)
  if typed.is_blank() { return :refused(:blank_name) }

  others = other_values(inventory, column, @value)
  joined = spelling_among(others, typed)
    else others.first_where(other => are_same(other, typed, column.role.scale))
  if joined is some(other) {
    prove others.has(other)
    return :allowed(Plan { column, value: @value, name: other, is_joining: true })
  }

  // A locked clause compares text exactly, so INTEL would meet "is not Intel".
  name = spelling_among(values_named_by(locked, @column), typed) else typed
  if name != typed and name == @value { return :refused(:locked_spelling) }
  :allowed(Plan { column, value: @value, name, is_joining: false })
}

// A bound is passed over, since it reads its value as a measure and doesn't go by the spelling.
fn values_named_by(clauses: [Clause], column: Str) -> List<Text> {
  conditions_on(clauses, column)
    .filter(it => (it.test is :equal | :different) and not it.value.is_empty())
    .map(it => it.value)
}

fn other_values(inventory: Inventory, column: Column, value: Str) -> List<Text> {
  claim every other in result {
    any each in inventory.machines { each.cell(column.name) == other }
  }

  cells = Set.of(inventory.machines.map(machine => machine.cell(column.name))).keys()
  cells.filter(cell => not cell.is_empty() and not are_same(cell, value, column.role.scale))
}

// The cells that had the value have the new name. No other cell changes, nor any mark or column.
pub spec fn Plan.is_carried_out(self, before: Inventory, after: Inventory) -> Bool {
  identical(after, Inventory { ..before, machines: after.machines })
    and after.machines.size == before.machines.size
    and every at, machine in before.machines { @is_carried_out_on(machine, after.machines[at]) }
}

spec fn Plan.is_carried_out_on(self, before: Machine, after: Machine) -> Bool {
  identical(after, Machine { ..before, cells: after.cells }) and every heading: Text {
    if heading == @column.name and holds(before, @column, @value) {
      after.cells.get(heading) == @name
    } else {
      after.cells.get(heading) == before.cells.get(heading)
    }
  }
}

pub fn Plan.applied_to(self, take inventory: Inventory) -> Inventory {
  claim @is_carried_out(old inventory, result)

  for edit machine in inventory.machines {
    if has_value(machine, @column, @value) { machine.cells[@column.name] = @name }
  }

  inventory
}

// A rename never erases a cell or fills in a blank. Nor does it part two machines that had the same
// value, which would hide their contradiction.
pub proof fn does_no_harm(
  asked: Rename,
  before: Inventory,
  locked: [Clause],
  plan: Plan,
  after: Inventory,
) {
  require asked.verdict(before, locked) == :allowed(plan) and plan.is_carried_out(before, after)
  claim every at, machine in before.machines {
    (after.machines[at].cell(asked.column) == "") == (machine.cell(asked.column) == "")
  }

  claim every i, a in before.machines {
    every j, b in before.machines {
      if a.cell(asked.column) != ""
          and b.cell(asked.column) != ""
          and plan.column.is_same_in(a, b) {
        plan.column.is_same_in(after.machines[i], after.machines[j])
      }
    }
  }
}

// A locked clause, with how many machines it includes before a rename and after it.
pub data LockWarning { clause: Clause, before: Int, after: Int, will_be_set_aside: Bool }

// Returns the locked clauses that will include other machines, or be left with the old name.
pub fn Plan.lock_warnings(self, inventory: Inventory, locked: [Clause]) -> List<LockWarning> {
  // No locked clause gains or loses a machine without a word.
  spec after = @applied_to(inventory)
  claim every clause in locked {
    (any warning in result { warning.clause == clause })
      or every at, machine in inventory.machines {
        clause.includes(machine, inventory.columns)
          == clause.includes(after.machines[at], after.columns)
      }
  }

  renamed = @applied_to(inventory)
  locked
    .filter(clause => @leaves_behind(clause) or reach(clause, inventory) != reach(clause, renamed))
    .map(clause => LockWarning {
      clause,
      before: inventory.machines.count(it => clause.includes(it, inventory.columns)),
      after: renamed.machines.count(it => clause.includes(it, renamed.columns)),
      will_be_set_aside: not is_safe(clause, renamed),
    })
}

fn Plan.leaves_behind(self, clause: Clause) -> Bool {
  scale = @column.role.scale
  not are_same(@name, @value, scale)
    and clause.conditions.any(it => it.column == @column.name and are_same(it.value, @value, scale))
}

fn reach(clause: Clause, inventory: Inventory) -> List<Bool> {
  inventory.machines.map(machine => clause.includes(machine, inventory.columns))
}
