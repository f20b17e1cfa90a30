// Nearly every school has a PC1, so a name only stands for one machine within its school.
import ../files/headings
import ../files/reading { spelling_key }
import ./inventory { Inventory, Machine }

// The school columns of an earlier inventory and a newer one, if both have one.
pub type Schools { columns: (SchoolColumn, SchoolColumn)? }

// `keys` has each of the column's values, whatever its case and spaces.
data SchoolColumn { heading: Text, keys: Map<Text, Text> }

pub fn Schools.new(earlier: Inventory, next: Inventory) -> Schools {
  (some(before), some(now)) = (school_column(earlier), school_column(next))
    else return Schools { columns: none }
  Schools { columns: (before, now) }
}

fn school_column(inventory: Inventory) -> SchoolColumn? {
  heading = (try inventory.columns.first_where(column => headings.is_school(column.name))).name
  cells = Set.of(inventory.machines.map(machine => machine.cell(heading))).keys()
  SchoolColumn { heading, keys: Map.of(cells, cell => (cell, spelling_key(cell))) }
}

fn SchoolColumn.school_of(self, machine: Machine) -> Text? { try @keys.get(machine.cell(@heading)) }

pub fn Schools.are_known(self) -> Bool { @columns is not none }

// These two give equal answers for the same school, and none if schools aren't known.
pub fn Schools.of_earlier(self, machine: Machine) -> Text? {
  if @columns is some((column, _)) { column.school_of(machine) } else { none }
}

pub fn Schools.of_next(self, machine: Machine) -> Text? {
  if @columns is some((_, column)) { column.school_of(machine) } else { none }
}

pub fn Schools.are_same(self, before: Machine, now: Machine) -> Bool {
  @of_earlier(before) == @of_next(now)
}
