// Small inventories for tests.
import ./clause { Clause, Condition }
import ./inventory { Column, Inventory, Machine, Mark }

pub fn machine(name: Str, graphics: Str, memory: Str, mark: Mark, room: Str = "1-A") -> Machine {
  var cells = Map<Text, Text>()
  cells["Room"] = room
  cells["Graphics"] = graphics
  cells["Memory"] = memory
  Machine { name, cells, mark }
}

pub fn inventory_of(machines: [Machine]) -> Inventory {
  columns: List<Column> = [
    Column { name: "Room", role: :label },
    Column { name: "Graphics", role: :category },
    Column { name: "Memory", role: :number },
  ]

  Inventory { title: "Test", columns, machines }
}

pub fn graphics_is(value: Str) -> Clause {
  Clause { conditions: [Condition { column: "Graphics", test: :equal, value }] }
}
