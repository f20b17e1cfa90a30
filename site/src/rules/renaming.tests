import ./clause { Condition, Test }
import ./helpers { graphics_is, inventory_of, machine }
import ./inventory { Mark, Role }
import ./project { Project }

fn with_memory(cells: [Text], role: Role) -> Inventory {
  var found =
    inventory_of(List.filled_by(cells.size, at => machine("pc{at}", "4", cells[at], :untested)))
  found.set_role("Memory", role)
  found
}

fn outcome(role: Role, value: Str, typed: Str) -> Text {
  before = with_memory(["4", "4.0", "8 GB", "", "İyi"], role)
  match Rename { column: "Memory", value, typed }.verdict(before, []) {
    :refused(why) => why.name
    :allowed(plan) => {
      cells = plan.applied_to(before).machines.map(it => it.cell("Memory")).join("|")
      if plan.is_joining { "{cells} joined" } else { cells }
    }
  }
}

test outcome {
  :number, "4", "6"                 => "6|6|8 GB||İyi"
  :category, "4", "6"               => "6|4.0|8 GB||İyi"
  :number, "4", "4"                 => "4|4|8 GB||İyi"
  :number, "4", "4.0"               => "4.0|4.0|8 GB||İyi"
  :category, "4", "4,0"             => "4.0|4.0|8 GB||İyi joined"
  :number, "8 GB", "4.0"            => "4|4.0|4.0||İyi joined"
  :number, "8 GB", "4.00"           => "4|4.0|4||İyi joined"
  :category, "8 GB", "4.00"         => "4|4.0|4.00||İyi"
  :category, "8 GB", "8gb"          => "4|4.0|8gb||İyi"
  :category, "8 GB", "I YI"         => "4|4.0|İyi||İyi joined"
  :number, "8 GB", " not \t known " => "4|4.0|not known||İyi"
  :label, "4", "6"                  => "not_hardware"
  :number, "", "6"                  => "no_such_value"
  :number, "5", "6"                 => "no_such_value"
  :number, "4", "   "               => "blank_name"
  :number, "4", "\u{a0}\u{200b}"    => "blank_name"
}

test "each value is offered once, by its column's use, and the blank isn't" {
  cells: List<Text> = ["1.10", "", "1.1", "1.2", "1.2"]
  (numbers, versions) = (with_memory(cells, :number), with_memory(cells, :version))
  expect choices(numbers, numbers.columns[2]) == ["1.1", "1.2"]
  expect choices(versions, versions.columns[2]) == ["1.1", "1.2", "1.10"]
}

test "a locked clause isn't rewritten" {
  var work = Project(inventory_of([machine("a", "Radeon", "4", :needy)]))
  work.apply(:lock([graphics_is("Radeon")]))
  work.apply(:rename(Rename { column: "Graphics", value: "Radeon", typed: "AMD" }))
  expect work.inventory == inventory_of([machine("a", "AMD", "4", :needy)])
  expect work.locked == [graphics_is("Radeon")]
}

fn under_lock(kind: Test, bound: Str, value: Str, typed: Str) -> Text {
  var before = with_memory(["4", "4.0", "8", "odd"], :number)
  before.machines[2].mark = :fine
  locked = [
    Clause { conditions: [Condition { column: "Memory", test: kind, value: bound }] },
    graphics_is("4"),
    graphics_is("Other"),
  ]
  match Rename { column: "Memory", value, typed }.verdict(before, locked) {
    :refused(why) => why.name
    :allowed(plan) => plan.name
      + plan.lock_warnings(before, locked)
        .map(it => {
          ", {it.before} to {it.after}{if it.will_be_set_aside { ", set aside" } else { "" }}"
        })
        .join("")
  }
}

test under_lock {
  :equal, "4", "4", "6"                   => "6, 2 to 0"
  :equal, "4", "4", "4.0"                 => "4.0"
  :equal, "4", "8", "4"                   => "4, 2 to 3, set aside"
  :equal, "4", "8", "other"               => "other"
  :different, "8", "8", "9"               => "9, 3 to 4, set aside"
  :at_most(:number), "5", "4", "3"        => "3"
  :at_most(:number), "5", "4", "6"        => "6, 2 to 0"
  :at_most(:number), "4", "4", "3"        => "3, 2 to 2"
  :at_most(:number), "5 GB", "odd", "5gb" => "5gb, 0 to 1"
  :equal, "Not Known", "odd", "notknown"  => "Not Known, 0 to 1"
  :equal, "odd", "odd", "odd"             => "odd"
  :equal, "odd", "odd", "ODD"             => "locked_spelling"
  :different, "odd", "odd", "ODD"         => "locked_spelling"
  :equal, "4", "odd", "ODD"               => "ODD"
}

// The model is told which of these are alike, and doesn't work it out from their text.
table Word | text: Text | letters: Int | amount: Int {
  blank    | ""         | 0            | 0
  four     | "4 GB"     | 1            | 4
  squeezed | "4gb"      | 1            | 4
  pointed  | "4.0 GB"   | 2            | 4
  eight    | "8 GB"     | 3            | 8
  odd      | "unknown"  | 4            | -1
}

fn Word.equals(self, other: Word, role: Role) -> Bool {
  if role is :number | :version { @amount == other.amount } else { self == other }
}

// Graphics has the words that Memory began with, and has to keep them.
fn inventory_with(rows: [(Word, Mark)], role: Role, memory: fn(Word) -> Word) -> Inventory {
  var found = inventory_of(List.filled_by(rows.size, at => {
    (word, mark) = rows[at]
    machine("pc{at}", word.text, memory(word).text, mark)
  }))

  found.set_role("Memory", role)
  found
}

test "a rename agrees with a plain model" (
  rows: List<(Word, Mark)>,
  role: Role,
  value: Word,
  typed: Word,
) {
  others = rows.map(row => row.0).filter(word => not word.equals(value, role))
  name = others.first_where(word => word.letters == typed.letters)
    else others.first_where(word => word.equals(typed, role))
    else typed
  is_allowed = role != :label and value != :blank and typed != :blank

  var work = Project(inventory_with(rows, role, word => word))
  expect count_with(work.inventory, work.inventory.columns[2], value.text)
    == rows.count(row => value != :blank and row.0.equals(value, role))
  work.apply(:rename(Rename { column: "Memory", value: value.text, typed: typed.text }))
  expect work.inventory
    == inventory_with(rows, role, it => if is_allowed and it.equals(value, role) {
      name
    } else {
      it
    })
}
