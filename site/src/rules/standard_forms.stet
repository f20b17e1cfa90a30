// Picks one text for each value that a column's use makes the same, such as 4 for both 4 and 4.0.
// The plain search compares values millions of times, and can then go by their text.
import ./clause { Condition }
import ./inventory { Column, Inventory, Machine, scale_of }
import ./measure { Value, value_of }

pub type StandardForms { pub readonly columns: List<Column>, texts: Map<(Text, Value), Text> }
  claim every key, text in @texts { value_of(text, scale_of(@columns, key.0)) == key.1 }

pub spec fn StandardForms.knows(self, machine: Machine) -> Bool {
  every column in @columns {
    @texts.has((column.name, value_of(machine.cell(column.name), scale_of(@columns, column.name))))
  }
}

pub fn StandardForms.new(inventory: Inventory) -> StandardForms {
  claim result.columns == inventory.columns
  claim every machine in inventory.machines { result.knows(machine) }

  columns = inventory.columns
  cells = columns.flat_map(column => {
    Set.of(inventory.machines.map(machine => machine.cell(column.name)))
      .keys()
      .map(cell => (column.name, cell))
  })

  prove every column in columns {
    every machine in inventory.machines { cells.has((column.name, machine.cell(column.name))) }
  }

  StandardForms {
    columns,
    texts: Map.of(cells, ((name, cell)) => ((name, value_of(cell, scale_of(columns, name))), cell)),
  }
}

fn StandardForms.of(self, column: Text, cell: Text) -> Text {
  scale = scale_of(@columns, column) else return cell
  @texts.get((column, value_of(cell, scale))) else cell
}

pub fn StandardForms.standardized(self, take machine: Machine) -> Machine {
  claim every column: Text {
    result.cells.get(column) == (old machine).cells.get(column).map(cell => @of(column, cell))
  }

  for column, edit cell in machine.cells { cell = @of(column, cell) }
  machine
}

// An "is" condition that a known machine meets can be checked by text, once both are standardized.
pub proof fn StandardForms.can_go_by_text(
  self,
  known: Machine,
  condition: Condition,
  other: Machine,
) {
  require @knows(known) and condition.test == :equal and condition.is_met_by(known, @columns)
  claim condition.is_met_by(other, @columns)
    == (@standardized(other).cells.get(condition.column)
      == @standardized(known).cells.get(condition.column))
}
