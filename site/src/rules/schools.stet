// Nearly every school has a PC1, so a name only stands for one machine within its school.
import ./inventory { Inventory, Machine }
import ./plain_words { mentions, plain }
import ./spelling { spelling_key }

pub const school_words: List<Text> = ["school", "okul", "okulu", "kurum"]

// The machines that have this name in the school column. An inventory spells each school in just
// one way, and those whose cell is blank are a school too.
pub data School { column: Text, name: Text }

pub fn School.title(self) -> Str {
  if @name.is_empty() { "No school given" } else { @name }
}

// No school stands for Anywhere.
pub fn is_in(machine: Machine, school: School?) -> Bool {
  if school is some(it) { machine.cell(it.column) == it.name } else { true }
}

pub fn is_school_heading(heading: Str) -> Bool { mentions(heading, school_words) }

// Okul and Kurum Adı give a school's name, but Kurum Kodu and Okul Notu don't.
pub fn is_school_name_heading(heading: Str) -> Bool {
  is_school_heading(heading)
    and plain(heading).words().list().all(word => school_words.has(word) or word is "name" | "adi")
}

// The first column about schools is the one that says which school a machine is in.
pub fn heading_in(inventory: Inventory) -> Text? {
  (try inventory.columns.first_where(column => is_school_heading(column.name))).name
}

// Finds a school whatever its case and spaces, which may differ from one inventory to the next.
pub fn named(inventory: Inventory, name: Str) -> School? {
  column = try school_column(inventory)
  wanted = spelling_key(name)
  for cell, key in column.keys {
    if key == wanted { return School { column: column.heading, name: cell } }
  }

  none
}

// The school columns of an earlier inventory and a newer one, if both have one.
pub type Schools { columns: (SchoolColumn, SchoolColumn)? }

// `keys` has each of the column's values, whatever its case and spaces.
data SchoolColumn { heading: Text, keys: Map<Text, Text> }

pub fn Schools.new(earlier: Inventory, next: Inventory) -> Schools {
  (some(before), some(now)) = (school_column(earlier), school_column(next))
    else return Schools { columns: none }
  Schools { columns: (before, now) }
}

fn school_column(inventory: Inventory) -> SchoolColumn? {
  heading = try heading_in(inventory)
  cells = Set.of(inventory.machines.map(machine => machine.cell(heading))).keys()
  SchoolColumn { heading, keys: Map.of(cells, cell => (cell, spelling_key(cell))) }
}

fn SchoolColumn.school_of(self, machine: Machine) -> Text? { try @keys.get(machine.cell(@heading)) }

pub fn Schools.are_known(self) -> Bool { @columns is not none }

// These two give equal answers for the same school, and none if schools aren't known.
pub fn Schools.of_earlier(self, machine: Machine) -> Text? {
  if @columns is some((column, _)) { column.school_of(machine) } else { none }
}

pub fn Schools.of_next(self, machine: Machine) -> Text? {
  if @columns is some((_, column)) { column.school_of(machine) } else { none }
}

pub fn Schools.are_same(self, before: Machine, now: Machine) -> Bool {
  @of_earlier(before) == @of_next(now)
}
