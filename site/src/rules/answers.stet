// Finds the machine that each row of answers is about, or the reason that the row can't be used.
import ./inventory { Column, Inventory, Machine, Mark }
import ./measure { Value, value_of }
import ./names { own_names }
import ./schools { School, is_in, is_school_heading }
import ./spelling { spelling_key }

// `mark` is none if it wasn't understood. `school` is the row's cell in the inventory's first
// column about schools, and is none if either side lacks that. The school and the cells have the
// inventory's headings and spellings.
pub data Row { line: Int, name: Text, mark: Mark?, school: School?, cells: Map<Text, Text> }

pub table Reason | text: Str {
  unread_mark    | "Its mark isn't understood"
  no_machine     | "No such machine"
  several        | "Several machines fit"
  other_hardware | "Different hardware from the inventory's"
  opposite       | "Opposite answers for one machine"
}

pub data Unused { line: Int, name: Text, reason: Reason }

// `marks` has each answered machine, by its name on the page.
pub data Answers { marks: Map<Text, Mark>, unused: List<Unused> }

type Outcome = passed_over | unusable(Reason) | usable(machine: Text, mark: Mark)

// The row has the machine's own name or the page's, and its school if it gives one.
spec fn Row.names(self, machine: Machine, inventory: Inventory) -> Bool {
  key = spelling_key(@name)
  is_in(machine, @school)
    and (spelling_key(machine.name) == key
      or (own_names(inventory).get(machine.name) is some(own) and spelling_key(own) == key))
}

// No column about schools puts the row in one and the machine in another.
spec fn Row.has_school_of(self, machine: Machine, columns: [Column]) -> Bool {
  every column in columns {
    given = spelling_key(@cells.get(column.name) else "")
    own = spelling_key(machine.cell(column.name))
    not is_school_heading(column.name) or given == "" or own == "" or given == own
  }
}

spec fn Row.has_hardware_of(self, machine: Machine, columns: [Column]) -> Bool {
  every column in columns {
    cell = @cells.get(column.name) else ""
    column.role == :label
      or cell == ""
      or machine.cell(column.name) == ""
      or measure.are_same(cell, machine.cell(column.name), column.role.scale)
  }
}

spec fn Row.is_about(self, name: Text, inventory: Inventory) -> Bool {
  opaque

  any machine in inventory.machines {
    machine.name == name
      and @names(machine, inventory)
      and @has_school_of(machine, inventory.columns)
      and @has_hardware_of(machine, inventory.columns)
  }
}

proof fn Row.is_about_a_match(self, machine: Machine, inventory: Inventory) {
  require any each in inventory.machines { identical(each, machine) }
  require @names(machine, inventory)
  require @has_school_of(machine, inventory.columns)
  require @has_hardware_of(machine, inventory.columns)
  claim @is_about(machine.name, inventory)
}

pub fn sort_out(rows: [Row], inventory: Inventory) -> Answers {
  // No answer is made up, or lands on a machine that its row doesn't name and describe.
  claim every name, mark in result.marks {
    mark != :untested and any row in rows { row.mark == mark and row.is_about(name, inventory) }
  }

  // No answer is dropped or overruled without a word.
  claim every row in rows {
    row.mark == Mark.untested
      or (any it in result.unused { it.line == row.line and it.name == row.name })
      or any name, mark in result.marks { row.mark == mark and row.is_about(name, inventory) }
  }

  directory = Directory(inventory)
  outcomes = rows.map(row => directory.outcome_of(row))
  given =
    Set.of(outcomes.filter_map(it => if it is :usable(name, mark) { (name, mark) } else { none }))
  var marks = Map<Text, Mark>(), unused = List<Unused>()
  for at, row in rows {
    invariant every name, mark in marks {
      mark != :untested
        and not (given.has((name, :needy)) and given.has((name, :fine)))
        and given.has((name, mark))
        and any each in rows { each.mark == mark and each.is_about(name, inventory) }
    }

    invariant every done in 0..at {
      outcomes[done] is :passed_over
        or (any it in unused { it.line == rows[done].line and it.name == rows[done].name })
        or (outcomes[done] is :usable(name, mark) and marks.get(name) == mark)
    }

    match outcomes[at] {
      :passed_over => {}
      :unusable(reason) => unused.push(Unused { line: row.line, name: row.name, reason })
      :usable(name, _) if given.has((name, :needy)) and given.has((name, :fine)) =>
        unused.push(Unused { line: row.line, name: row.name, reason: :opposite })
      :usable(name, mark) => marks[name] = mark
    }
  }

  Answers { marks, unused }
}

// A machine, its two names and its cells about schools whatever their case and spaces, and its
// value in each column. These are worked out once, since hundreds of rows may each be compared with
// hundreds of PC1s.
data Entry {
  machine: Machine,
  page_key: Text,
  own_key: Text,
  school_keys: List<Text>,
  values: List<Value>,
}

data Directory { columns: List<Column>, school_columns: List<Column>, entries: List<Entry> }

spec fn Directory.is_of(self, inventory: Inventory) -> Bool {
  @columns == inventory.columns
    and (every column in @columns {
      not is_school_heading(column.name) or @school_columns.has(column)
    })
    and every entry in @entries {
      (any machine in inventory.machines { identical(machine, entry.machine) })
        and entry.page_key == spelling_key(entry.machine.name)
        and (own_names(inventory).get(entry.machine.name) is some(own)
          and entry.own_key == spelling_key(own))
        and entry.school_keys == keys_in(entry.machine.cells, @school_columns)
        and entry.values == values_in(entry.machine.cells, @columns)
    }
}

fn Directory.new(inventory: Inventory) -> Directory {
  claim result.is_of(inventory)

  own = own_names(inventory)
  school_columns = inventory.columns.filter(column => is_school_heading(column.name))
  entries = inventory.machines.map(machine => Entry {
    machine,
    page_key: spelling_key(machine.name),
    own_key: spelling_key(own[machine.name]),
    school_keys: keys_in(machine.cells, school_columns),
    values: values_in(machine.cells, inventory.columns),
  })

  Directory { columns: inventory.columns, school_columns, entries }
}

fn keys_in(cells: Map<Text, Text>, columns: [Column]) -> List<Text> {
  columns.map(column => spelling_key(cells.get(column.name) else ""))
}

// The first column about schools sorts the machines into schools, and its blank cells are a school
// too, which Where to go lists. So a row's blank there only fits a blank. Any other such column
// just describes the school, so a blank there is unknown, and fits anything.
fn Entry.is_in_school(self, school: School?, school_keys: [Text]) -> Bool {
  is_in(@machine, school) and agree_where_filled(school_keys, @school_keys)
}

fn agree_where_filled(keys: [Text], others: [Text]) -> Bool {
  require keys.size == others.size
  claim result == every at, key in keys { key == "" or others[at] == "" or key == others[at] }

  for at, key in keys {
    if not key.is_empty() and not others[at].is_empty() and key != others[at] { return false }
  }

  true
}

fn values_in(cells: Map<Text, Text>, columns: [Column]) -> List<Value> {
  columns.map(column => value_of(cells.get(column.name) else "", column.role.scale))
}

fn Directory.outcome_of(self, row: Row) -> Outcome {
  claim (result is :passed_over) == (row.mark == Mark.untested)
  claim if result is :usable(name, mark) {
    row.mark == mark and every inventory: Inventory {
      if @is_of(inventory) { row.is_about(name, inventory) }
    }
  }

  mark = row.mark else return :unusable(:unread_mark)
  if mark == :untested { return :passed_over }

  key = spelling_key(row.name)
  school_keys = keys_in(row.cells, @school_columns)
  namesakes = @entries.filter(entry => {
    (entry.page_key == key or entry.own_key == key) and entry.is_in_school(row.school, school_keys)
  })

  if namesakes.is_empty() { return :unusable(:no_machine) }

  values = values_in(row.cells, @columns)
  entry = singled_out(namesakes, values) else return :unusable(:several)
  for at, column in @columns {
    invariant every done in 0..at {
      not @columns[done].is_hardware() or not differ(values[done], entry.values[done])
    }

    if column.is_hardware() and differ(values[at], entry.values[at]) {
      return :unusable(:other_hardware)
    }
  }

  prove entry.is_in_school(row.school, school_keys)
  prove every inventory: Inventory {
    if @is_of(inventory) { row.is_about(entry.machine.name, inventory) }
  } by {
    if @is_of(inventory) { row.is_about_a_match(entry.machine, inventory) }
  }

  :usable(entry.machine.name, mark)
}

// A machine's blank cell doesn't rule it out, but one that has all of the row's values is
// preferred.
fn singled_out(namesakes: [Entry], values: [Value]) -> Entry? {
  claim if result is some(found) {
    any each in namesakes { identical(each, found) }
  }

  if namesakes is [only] { return only }

  filled = List.filled_by(values.size, at => at).filter(at => not is_blank(values[at]))
  possible = namesakes.filter(entry => not filled.any(at => differ(values[at], entry.values[at])))
  if possible is [only] { return only }

  exact = possible.filter(entry => filled.all(at => values[at] == entry.values[at]))
  if exact is [only] { only } else { none }
}

fn is_blank(value: Value) -> Bool { value is :text("") }

fn differ(a: Value, b: Value) -> Bool { a != b and not is_blank(a) and not is_blank(b) }
