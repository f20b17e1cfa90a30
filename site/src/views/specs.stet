// A machine's hardware, and where to find it.
import ../rules/clause { show_value }
import ../rules/inventory { Inventory, Machine }
import ../workbench

pub fn whereabouts(inventory: Inventory, machine: Machine) -> Text {
  labels = inventory.columns.filter(column => not column.is_hardware())
  labels.map(column => machine.cell(column.name)).filter(cell => not cell.is_empty()).join(" · ")
}

pub view Specs(machine: Machine) {
  <dl class="specs">
    for column in workbench.inventory.hardware_columns() {
      <div><dt>{column.name}</dt><dd>{show_value(machine.cell(column.name))}</dd></div>
    }
  </dl>
}
