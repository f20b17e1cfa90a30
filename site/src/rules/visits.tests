import ../search/rivals { Limits }
import ./findings
import ./helpers { Placed, district, inventory_in, placed, skipped_in }
import ./next_check

fn ranking_of(text: Str, skipped: [Text] = []) -> List<Visit> {
  inventory = inventory_in(text)
  ranked(inventory, findings.find(inventory, [], Limits {}).judged, Set.of(skipped))
}

fn counts(ranking: [Visit]) -> List<(Text, Int, Int)> {
  ranking.map(visit => (visit.school.name, visit.disputed, visit.unexplored))
}

fn school(name: Text) -> School { School { column: "School", name } }

test "the school with the most disputed kinds is recommended, and a tie goes to the first" {
  ranking = ranking_of(district)
  expect counts(ranking) == [("Fatih", 2, 0), ("Ulus", 1, 0), ("Gazi", 0, 0)]
  expect recommended(ranking)?.school == school("Fatih")
  expect better_than(school("Gazi"), ranking) == school("Fatih")
  expect better_than(school("Ulus"), ranking) is none
  expect counts(ranking_of(district, skipped: ["PC1 (2)", "f3"]))
    == [("Ulus", 1, 0), ("Fatih", 1, 0), ("Gazi", 0, 0)]
}

test "unchecked kinds come second, and aren't a reason to leave a school" {
  ranking = ranking_of("Name,School,GPU,Mark\na,Gazi,AMD,no\nb,Ulus,AMD,\nc,,VIA,\nd,,VIA,")
  expect counts(ranking) == [("", 0, 1), ("Gazi", 0, 0), ("Ulus", 0, 0)]
  expect recommended(ranking)?.school == school("")
  expect better_than(school("Gazi"), ranking) is none
}

test "no school is recommended if none has anything to check, or if there are none" {
  expect recommended(ranking_of("Name,School,GPU,Mark\na,Gazi,AMD,no\nb,Ulus,AMD,")) is none
  expect ranking_of("Name,GPU\na,AMD").is_empty()
}

test "a school's counts are of the kinds that Check next would offer there" (rows: List<Placed>) {
  inventory = placed(rows)
  found = findings.find(inventory, [], Limits {})
  var expected = List<(Text, Int, Int)>()
  for name in Set.of(rows.map(row => row.site.cell)) {
    var skipped = skipped_in(rows), disputed = 0, unexplored = 0
    while next_check.suggest(inventory, found.rules, skipped, school(name)) is some(next) {
      if next.reason == :disputed { disputed += 1 } else { unexplored += 1 }
      for other in inventory.machines {
        if inventory.hardware_of(other) == inventory.hardware_of(next.machine) {
          skipped.add(other.name)
        }
      }
    }

    at = expected.count(it => (it.1, it.2) >= (disputed, unexplored))
    expected.insert(at, (name, disputed, unexplored))
  }

  expect counts(ranked(inventory, found.judged, skipped_in(rows))) == expected
}
