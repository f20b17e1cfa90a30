// A clause is a group of conditions, and includes the machines that meet all of them.
import ./inventory { Column, Inventory, Machine, scale_of }
import ./measure { Scale, are_same }

// A bound carries its own scale, so that a locked clause keeps its meaning whatever is later said
// about its column.
pub type Test = equal | different | at_most(Scale) | at_least(Scale)

pub data Condition { column: Text, test: Test, value: Text }

pub data Clause { conditions: List<Condition> }

// A blank cell could hide anything, so it only passes the test for being blank. `present` is
// the scale that the column has now, which says what's the same.
pub fn Condition.accepts(self, cell: Str, present: Scale?) -> Bool {
  match @test {
    :equal => are_same(cell, @value, present)
    :different => not are_same(cell, @value, present) and not cell.is_empty()
    :at_most(scale) => scale.is_at_most(cell, @value)
    :at_least(scale) => scale.is_at_most(@value, cell)
  }
}

// No machine meets a condition on a column that its inventory doesn't have.
pub fn Condition.is_met_by(self, machine: Machine, columns: [Column]) -> Bool {
  @accepts(machine.cells.get(@column) else return false, scale_of(columns, @column))
}

pub fn Clause.includes(self, machine: Machine, columns: [Column]) -> Bool {
  claim result == every condition in @conditions { condition.is_met_by(machine, columns) }

  @conditions.all(condition => condition.is_met_by(machine, columns))
}

pub fn Clause.columns_missing_from(self, inventory: Inventory) -> List<Text> {
  asked_about = Set.of(@conditions.map(condition => condition.column)).keys()
  asked_about.filter(name => not inventory.has_column(name))
}

pub fn conditions_in(clauses: [Clause]) -> List<Condition> {
  clauses.flat_map(clause => clause.conditions)
}

pub fn conditions_on(clauses: [Clause], column: Str) -> List<Condition> {
  conditions_in(clauses).filter(condition => condition.column == column)
}

pub table Test.words(self) -> Str {
  :equal       => "is"
  :different   => "is not"
  :at_most(_)  => "is at most"
  :at_least(_) => "is at least"
}

const blank_word = "blank"

// A value that's the word for an empty cell is quoted, so that it can't be read as one.
pub fn show_value(value: Str) -> Text {
  if value.is_empty() { return blank_word }
  if value.equals_no_case_ascii(blank_word) { "\"{value}\"" } else { value }
}

// A bound's words end by naming its order, unless that's how its column is used now.
pub fn Condition.ending(self, columns: [Column]) -> Text {
  match @test {
    :at_most(own) | :at_least(own) if scale_of(columns, @column) != own => " ({own.words()})"
    else => ""
  }
}

pub fn Condition.text(self, columns: [Column]) -> Text {
  "{@column} {@test.words()} {show_value(@value)}{@ending(columns)}"
}

pub fn Clause.text(self, columns: [Column]) -> Text {
  @conditions.map(condition => condition.text(columns)).join(" and ")
}
