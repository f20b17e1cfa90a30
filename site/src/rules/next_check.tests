import ../search/rivals { Limits }
import ./clause { Clause, Condition }
import ./findings
import ./helpers {
  Placed, Site, Sketch, placed, skipped_in, district, drawn, graphics_is, inventory_in,
  inventory_of, machine, rule_of,
}

fn memory_at_most(value: Str) -> Rule {
  condition = Condition { column: "Memory", test: :at_most(:number), value }
  rule_of([Clause { conditions: [condition] }])
}

fn suggested(machines: [Machine], rivals: [Rule], skipped: [Text] = []) -> (Text, Reason, Int)? {
  found = try suggest(inventory_of(machines), rivals, Set.of(skipped))
  (found.machine.name, found.reason, found.twins)
}

test "the machine that splits the rivals most evenly is suggested, unless it's skipped" {
  rivals = ["2", "4", "8", "16"].map(size => memory_at_most(size))
  machines = ["2", "4", "8", "32"].map(size => machine("pc{size}", "Intel", size, :untested))
  expect suggested(machines, rivals) == ("pc8", :disputed, 0)
  expect suggested(machines, rivals, skipped: ["pc8"]) == ("pc4", :disputed, 0)
}

test "a tie goes to the commoner hardware" {
  machines = [
    machine("rare", "AMD", "4", :untested),
    machine("common", "Intel", "4", :untested),
    machine("twin", "Intel", "4", :untested),
  ]

  expect suggested(machines, [memory_at_most("2"), memory_at_most("4")]) == ("common", :disputed, 1)
}

test "when the rivals agree, the least familiar hardware is suggested" {
  machines = [
    machine("known", "Intel", "4", :needy),
    machine("near", "Intel", "8", :untested),
    machine("near twin", "Intel", "8", :untested),
    machine("far", "AMD", "8", :untested),
  ]

  expect suggested(machines, [rule_of([graphics_is("Intel")])]) == ("far", :unexplored, 0)
}

test "nothing is suggested once each kind has been checked" {
  machines = [machine("known", "Intel", "4", :fine), machine("twin", "Intel", "4", :untested)]
  expect suggested(machines, []) is none and suggested([], []) is none
}

fn suggested_at(text: Str, school: Str) -> (Text, Reason, Int)? {
  inventory = inventory_in(text)
  rules = findings.find(inventory, [], Limits {}).rules
  found = try suggest(inventory, rules, Set(), schools.named(inventory, school))
  (found.machine.name, found.reason, found.twins)
}

test "only the chosen school's machines are suggested, but twins are counted everywhere" {
  expect suggested_at(district, "no such school") == ("u1", :disputed, 4)
  expect suggested_at(district, "FAT İH") == ("PC1 (2)", :disputed, 4)
  expect suggested_at(district, "Gazi") is none
  expect suggested_at(district.replace("f2,Fatih", "f2,"), "") == ("f2", :disputed, 0)
}

test "what's common or familiar in a school goes by the whole inventory" {
  text = "Name,Okul,GPU,RAM,Mark\na,Gazi,VIA,4,\nb,Gazi,AMD,8,\nc,Ulus,AMD,8,\nd,Ulus,AMD,2,"
  expect suggested_at(text, "Gazi") == ("b", :unexplored, 1)
  expect suggested_at("{text}no", "Gazi") == ("a", :unexplored, 0)
}

// Returns in how many parts it differs from the checked machine that's most like it.
fn strangeness(sketch: Sketch, sketches: [Sketch]) -> Int? {
  sketches
    .filter(other => other.mark != :untested)
    .map(other => {
      Int(sketch.graphics != other.graphics)
        + Int(sketch.memory != other.memory)
        + Int(sketch.is_4k != other.is_4k)
    })
    .min()
}

test "with no dispute, the strangest machine is suggested, and then the commonest" (
  rows: List<(Sketch, Bool)>,
) {
  sketches = rows.map(row => row.0)
  var skipped = Set<Text>(), candidates = List<(Text, Int, Int)>()
  for at, (sketch, is_skipped) in rows {
    if is_skipped {
      skipped.add("pc{at}")
    } else if strangeness(sketch, sketches) != 0 {
      twins = sketches.count(other => other == sketch) - 1
      candidates.push(("pc{at}", strangeness(sketch, sketches) else 0, twins))
    }
  }

  best = candidates.max_by(each => (each.1, each.2))
  expect suggest(drawn(sketches), [], skipped).map(next => (next.machine.name, next.twins))
    == best.map(each => (each.0, each.2))
}

fn sheet_of(text: Str, school: Str, size: SheetSize = 5) -> List<Text> {
  inventory = inventory_in(text)
  rules = findings.find(inventory, [], Limits {}).rules
  check_sheet(inventory, rules, Set(), schools.named(inventory, school), size).map(it => it.name)
}

test "a sheet has one machine of each kind that's worth checking there" {
  expect sheet_of(district, "Fatih") == ["PC1 (2)", "f2"]
  expect sheet_of(district, "Fatih", size: 1) == ["PC1 (2)"]
  expect sheet_of(district, "Anywhere") == ["u1", "f2"]
  expect sheet_of(district, "Gazi").is_empty()
  expect sheet_of("Name,GPU\na,Intel\nb,AMD\nc,AMD\nd,VIA\ne,AMD\nf,VIA", "Anywhere")
    == ["b", "d", "a"]
}

test "a sheet is what would be suggested if each machine and its twins were skipped" (
  rows: List<Placed>,
  site: Site?,
  size: SheetSize,
) {
  inventory = placed(rows)
  rules = findings.find(inventory, [], Limits {}).rules
  school = site.map(it => School { column: "School", name: it.cell })
  var skipped = skipped_in(rows), offered = List<Machine>()
  while offered.size < size and suggest(inventory, rules, skipped, school) is some(next) {
    for other in inventory.machines {
      if inventory.hardware_of(other) == inventory.hardware_of(next.machine) {
        skipped.add(other.name)
      }
    }

    offered.push(next.machine)
  }

  expect check_sheet(inventory, rules, skipped_in(rows), school, size) == offered
}
