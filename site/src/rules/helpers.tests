// Small inventories for tests.
import ../files/reading
import ./clause { Clause, Condition }
import ./inventory { Column, Inventory, Machine, Mark }
import ./rule { Rule }

pub fn machine(name: Str, graphics: Str, memory: Str, mark: Mark, room: Str = "1-A") -> Machine {
  var cells = Map<Text, Text>()
  cells["Room"] = room
  cells["Graphics"] = graphics
  cells["Memory"] = memory
  Machine { name, cells, mark }
}

pub fn inventory_of(machines: [Machine]) -> Inventory {
  columns: List<Column> = [
    Column { name: "Room", role: :label },
    Column { name: "Graphics", role: :category },
    Column { name: "Memory", role: :number },
  ]

  Inventory { title: "Test", columns, machines }
}

pub fn columns() -> List<Column> { inventory_of([]).columns }

pub fn rule_of(clauses: [Clause]) -> Rule { Rule.vet(inventory_of([]), [], clauses) }

pub fn graphics_is(value: Str) -> Clause {
  Clause { conditions: [Condition { column: "Graphics", test: :equal, value }] }
}

// The marks say that it's AMD, or else 8 GB. Fatih's PC1 is called PC1 (2).
pub const district = """
  Name,School,GPU,RAM,Mark
  PC1,Gazi,AMD,8,yes
  PC2,Gazi,Intel,4,no
  PC3,Gazi,AMD,8,
  u1,Ulus,AMD,4,
  u2,Ulus,AMD,4,
  u3,Ulus,AMD,4,
  PC1,Fatih,AMD,4,
  f2,Fatih,Intel,8,
  f3,Fatih,AMD,4.0,
  """

pub fn inventory_in(text: Str) -> Inventory { reading.read_inventory("Test", text).inventory }

// With so few values, generated machines are often identical or nearly so.
pub type Graphics = intel | amd | blank
pub type Memory = Int where 1 <= it <= 3
pub data Sketch { graphics: Graphics, memory: Memory, is_4k: Bool, mark: Mark }

pub fn drawn(sketches: [Sketch]) -> Inventory {
  var inventory = inventory_of([])
  inventory.columns.push(Column { name: "Panel", role: :category })
  for at, sketch in sketches {
    graphics = if sketch.graphics == :blank { "" } else { sketch.graphics.name }
    var each = machine("pc{at}", graphics, "{sketch.memory}", sketch.mark)
    each.cells["Panel"] = if sketch.is_4k { "4K" } else { "HD" }
    inventory.machines.push(each)
  }

  inventory
}

pub table Site | cell: Text {
  gazi         | "Gazi"
  ulus         | "Ulus"
  blank        | ""
}

pub data Placed { sketch: Sketch, site: Site, is_skipped: Bool }

pub fn placed(rows: [Placed]) -> Inventory {
  var inventory = drawn(rows.map(row => row.sketch))
  inventory.columns.push(Column { name: "School", role: :label })
  for at, row in rows { inventory.machines[at].cells["School"] = row.site.cell }
  inventory
}

pub fn skipped_in(rows: [Placed]) -> Set<Text> {
  var skipped = Set<Text>()
  for at, row in rows {
    if row.is_skipped { skipped.add("pc{at}") }
  }

  skipped
}
