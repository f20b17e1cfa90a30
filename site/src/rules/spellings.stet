// Writes each of an inventory's values in just one way, such as 4 for both 4 and 4.0. The plain
// search compares values millions of times, and can then go by their text.
import ./inventory { Column, Inventory, Machine, scale_of }
import ./measure { Value, value_of }

pub type Spellings { pub readonly columns: List<Column>, texts: Map<(Text, Value), Text> }

pub fn Spellings.new(inventory: Inventory) -> Spellings {
  columns = inventory.columns
  cells = columns.flat_map(column => {
    Set.of(inventory.machines.map(machine => machine.cell(column.name)))
      .keys()
      .map(cell => (column.name, cell))
  })

  Spellings {
    columns,
    texts: Map.of(cells, ((name, cell)) => ((name, value_of(cell, scale_of(columns, name))), cell)),
  }
}

fn Spellings.of(self, column: Text, cell: Text) -> Text {
  scale = scale_of(@columns, column) else return cell
  @texts.get((column, value_of(cell, scale))) else cell
}

pub fn Spellings.respelled(self, machine: Machine) -> Machine {
  Machine {
    ..machine,
    cells: Map.of(machine.cells.keys(), column => (column, @of(column, machine.cells[column]))),
  }
}
