// Small inventories for tests.
import ./clause { Clause, Condition }
import ./inventory { Column, Inventory, Machine, Mark }
import ./rule { Rule }

pub fn machine(name: Str, graphics: Str, memory: Str, mark: Mark, room: Str = "1-A") -> Machine {
  var cells = Map<Text, Text>()
  cells["Room"] = room
  cells["Graphics"] = graphics
  cells["Memory"] = memory
  Machine { name, cells, mark }
}

pub fn inventory_of(machines: [Machine]) -> Inventory {
  columns: List<Column> = [
    Column { name: "Room", role: :label },
    Column { name: "Graphics", role: :category },
    Column { name: "Memory", role: :number },
  ]

  Inventory { title: "Test", columns, machines }
}

pub fn columns() -> List<Column> { inventory_of([]).columns }

pub fn rule_of(clauses: [Clause]) -> Rule { Rule.vet(inventory_of([]), [], clauses) }

pub fn graphics_is(value: Str) -> Clause {
  Clause { conditions: [Condition { column: "Graphics", test: :equal, value }] }
}

// With so few values, generated machines are often identical or nearly so.
pub type Graphics = intel | amd | blank
pub type Memory = Int where 1 <= it <= 3
pub data Sketch { graphics: Graphics, memory: Memory, is_4k: Bool, mark: Mark }

pub fn drawn(sketches: [Sketch]) -> Inventory {
  var inventory = inventory_of([])
  inventory.columns.push(Column { name: "Panel", role: :category })
  for at, sketch in sketches {
    graphics = if sketch.graphics == :blank { "" } else { sketch.graphics.name }
    var each = machine("pc{at}", graphics, "{sketch.memory}", sketch.mark)
    each.cells["Panel"] = if sketch.is_4k { "4K" } else { "HD" }
    inventory.machines.push(each)
  }

  inventory
}
