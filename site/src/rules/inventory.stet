// The computers, what's known of each, and what each column of their inventory is for.
import extra/text_order
import ./measure { Scale, Value }

pub table Mark | title: Str {
  untested     | "Untested"
  needy        | "Needs the fix"
  fine         | "Works without it"
}

// Whose mark wins where a file disagrees with the technician about the same machine.
pub table Winner | title: Str {
  mine           | "Keep my marks"
  file           | "Take the file's marks"
}

// A label, such as a room, says where a machine is. Every other kind of column is hardware, which
// a rule may ask about.
pub table Role | title: Str              | scale: Scale? {
  label        | "Not used in rules"     | none
  category     | "Hardware, by name"     | none
  number       | "Hardware, as numbers"  | :number
  version      | "Hardware, as versions" | :version
}

pub data Column { key name: Text, role: Role }

// `cells` has a value for each of the inventory's columns, which is empty if it's blank.
// `name` is its name on the page. `given_name` is its own, if `name` leaves doubt of that, and
// isn't known for a machine from an export or from older saved work. names.stet explains the two.
pub data Machine {
  key name: Text,
  cells: Map<Text, Text>,
  mark: Mark = :untested,
  given_name: Text? = none,
}

pub data Inventory { title: Text, columns: List<Column>, machines: List<Machine> }

pub fn Column.is_hardware(self) -> Bool { @role != :label }

// Returns the order that a column has by its present use.
pub fn scale_of(columns: [Column], name: Str) -> Scale? {
  try columns.first_where(column => column.name == name)?.role.scale
}

pub fn Column.value_in(self, machine: Machine) -> Value {
  measure.value_of(machine.cell(@name), @role.scale)
}

pub fn Column.is_same_in(self, a: Machine, b: Machine) -> Bool {
  measure.are_same(a.cell(@name), b.cell(@name), @role.scale)
}

pub fn Machine.cell(self, column: Str) -> Text { @cells.get(column) else "" }

// Marks and skips find a machine by its name.
pub spec fn Inventory.has_distinct_names(self) -> Bool {
  @machines.all_distinct(machine => machine.name)
}

pub spec fn differs_only_in_marks(before: Inventory, after: Inventory) -> Bool {
  identical(after, Inventory { ..before, machines: after.machines })
    and after.machines.size == before.machines.size
    and every at, machine in before.machines {
      identical(after.machines[at], Machine { ..machine, mark: after.machines[at].mark })
    }
}

pub spec fn Inventory.is_hardware(self, name: Text) -> Bool {
  any column in @columns { column.name == name and column.role != :label }
}

pub fn Inventory.has_column(self, name: Str) -> Bool { @columns.any(column => column.name == name) }

pub fn Inventory.hardware_columns(self) -> List<Column> {
  @columns.filter(column => column.is_hardware())
}

pub fn Inventory.set_role(edit self, name: Str, role: Role) {
  for edit column in @columns {
    if column.name == name { column.role = role }
  }
}

pub spec fn Inventory.are_identical(self, a: Machine, b: Machine) -> Bool {
  opaque

  every column in @columns { column.role == :label or column.is_same_in(a, b) }
}

pub proof fn identical_means_same_hardware(inventory: Inventory, a: Machine, b: Machine) {
  about inventory.are_identical(a, b)
  claim inventory.are_identical(a, b) == (inventory.hardware_of(a) == inventory.hardware_of(b))
}

// Two machines are identical when this is the same for both.
pub fn Inventory.hardware_of(self, machine: Machine) -> List<Value> {
  @columns.map(column => if column.is_hardware() {
    column.value_in(machine)
  } else {
    Value.text("")
  })
}

pub fn Inventory.count(self, mark: Mark) -> Int { @machines.count(machine => machine.mark == mark) }

// Returns each value that a column has, once, in the order of its scale or else of the alphabet.
pub fn Inventory.values_of(self, column: Column) -> List<Text> {
  var values = @machines.group_by(machine => machine.cell(column.name)).keys()
  text_order.sort_by(edit values, value => value)
  if column.role.scale is some(scale) {
    values.sort_by(value => scale.measure(value)?.parts else [])
  }

  values
}
