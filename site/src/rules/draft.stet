// A condition while it's being typed, and what's wrong with it if it can't be used yet.
import ./clause { Clause, Condition, Test, conditions_on }
import ./inventory { Column, Inventory, scale_of }
import ./measure { Scale }
import ./spelling { spelling_among, tidy }

pub table Relation | words: Str     | needs_value: Bool {
  equal            | "is"           | true
  different        | "is not"       | true
  at_most          | "is at most"   | true
  at_least         | "is at least"  | true
  blank            | "is blank"     | false
  filled           | "is not blank" | false
}

// `scale` is that of a bound which was already there, which it keeps if its column has no order.
pub data Line {
  key id: Int,
  column: Text,
  relation: Relation = :equal,
  value: Text = "",
  scale: Scale? = none,
}

pub type Fault = no_value | no_such_column | has_no_order | not_comparable(example: Text)

pub fn Fault.text(self) -> Text {
  match self {
    :no_value => "Choose or type a value."
    :no_such_column => "This inventory has no such column."
    :has_no_order =>
      "This column has no order. Under Hardware, it can be read as numbers or versions."
    :not_comparable(example) => "Write it like the column's own values, such as {example}."
  }
}

pub fn Line.of(id: Int, condition: Condition) -> Line {
  is_blank = condition.value.is_empty()
  (relation, scale): (Relation, Scale?) = match condition.test {
    :equal => (if is_blank { :blank } else { :equal }, none)
    :different => (if is_blank { :filled } else { :different }, none)
    :at_most(own) => (:at_most, own)
    :at_least(own) => (:at_least, own)
  }

  Line { id, column: condition.column, relation, value: condition.value, scale }
}

// Returns the column's values, without the blank.
pub fn Line.choices(self, inventory: Inventory) -> List<Text> {
  column = inventory.columns.first_where(each => each.name == @column) else return []
  inventory.values_of(column).filter(value => not value.is_empty())
}

// The value takes the spelling that the inventory or one of the `locked` clauses has.
pub fn Line.condition(self, inventory: Inventory, locked: [Clause] = []) -> Condition fails Fault {
  column =
    inventory.columns.first_where(each => each.name == @column) else fail Fault.no_such_column
  choices = @choices(inventory)
  typed = if @relation.needs_value { tidy(@value) } else { "" }
  if @relation.needs_value and typed.is_empty() { fail Fault.no_value }

  in_use = choices + conditions_on(locked, @column).map(each => each.value)
  value = spelling_among(in_use, typed) else typed
  kind: Test = match @relation {
    :equal | :blank => :equal
    :different | :filled => :different
    :at_most => :at_most(@scale_for(column, value, choices))
    :at_least => :at_least(@scale_for(column, value, choices))
  }

  Condition { column: column.name, test: kind, value }
}

// Says what saving will do to a bound whose order isn't its column's.
pub fn Line.order_notice(self, columns: [Column]) -> Text? {
  if @relation is not :at_most | :at_least { return none }
  own = try @scale
  present = scale_of(columns, @column)
    else return "This bound compares {own.words()}, and will go on doing so while its column has no order."
  if present == own { return none }
  "This bound compares {own.words()}. Once saved, it will compare {present.words()}, as its column does."
}

// A bound in the wrong unit would quietly include nothing, so it's refused.
fn Line.scale_for(self, column: Column, bound: Text, choices: [Text]) -> Scale fails Fault {
  scale = column.role.scale else @scale else fail Fault.has_no_order
  example =
    choices.first_where(choice => scale.measure(choice) is not none) else fail Fault.has_no_order
  if not choices.any(choice => scale.orders([choice, bound])) { fail Fault.not_comparable(example) }
  scale
}
