// Ranks the schools by how much a visit could settle.
import ./inventory { Inventory }
import ./measure { Value }
import ./schools { School }
import ./standing { Judged }

// Of the kinds of hardware on a school's untested, unskipped machines, `disputed` counts those that
// the rules disagree about, and `unexplored` the others that nobody has checked anywhere.
pub data Visit { school: School, disputed: Int, unexplored: Int }

// Schools that tie keep the inventory's order. There are none without a school column.
pub fn ranked(inventory: Inventory, judged: [Judged], skipped: Set<Text>) -> List<Visit> {
  claim every later in 0..result.size {
    every earlier in 0..later { result[earlier].is_at_least(result[later]) }
  }

  // A school is said to have nothing disputed just when that's so.
  claim every visit in result {
    there = judged.filter(each => each.machine.cell(visit.school.column) == visit.school.name)
    (visit.disputed > 0) == has_a_dispute(there, skipped)
  }

  column = schools.heading_in(inventory) else return []
  marked = inventory.machines.filter(machine => machine.mark != :untested)
  checked = Set.of(marked.map(machine => inventory.hardware_of(machine)))
  groups = judged.group_by(each => each.machine.cell(column))
  var visits = groups.map(
    (name, there) => visit_to(School { column, name }, there, inventory, checked, skipped)
  )
  prove every name, there in groups {
    has_a_dispute(there, skipped)
      == has_a_dispute(judged.filter(each => each.machine.cell(column) == name), skipped)
  }

  visits.sort_by(visit => (-visit.disputed, -visit.unexplored))
  visits
}

spec fn has_a_dispute(judged: [Judged], skipped: Set<Text>) -> Bool {
  any each in judged {
    each.is_disputed and each.machine.mark == :untested and not skipped.has(each.machine.name)
  }
}

fn visit_to(
  school: School,
  there: [Judged],
  inventory: Inventory,
  checked: Set<List<Value>>,
  skipped: Set<Text>,
) -> Visit {
  claim result.school == school and (result.disputed > 0) == has_a_dispute(there, skipped)

  open = there.filter(each => each.machine.mark == :untested and not skipped.has(each.machine.name))
  disputed = hardware_among(inventory, open.filter(each => each.is_disputed))
  others = hardware_among(inventory, open.filter(each => not each.is_disputed))
  Visit {
    school,
    disputed: disputed.size,
    unexplored: others.keys().count(kind => not disputed.has(kind) and not checked.has(kind)),
  }
}

fn hardware_among(inventory: Inventory, judged: [Judged]) -> Set<List<Value>> {
  claim (result.size > 0) == (judged.size > 0)

  Set.of(judged.map(each => inventory.hardware_of(each.machine)))
}

spec fn Visit.is_at_least(self, other: Visit) -> Bool {
  @disputed > other.disputed or (@disputed == other.disputed and @unexplored >= other.unexplored)
}

pub fn recommended(ranking: [Visit]) -> Visit? {
  top = try ranking.first()
  if top.disputed > 0 or top.unexplored > 0 { top } else { none }
}

// Returns the recommended school if it has something disputed, and this one hasn't.
pub fn better_than(school: School, ranking: [Visit]) -> School? {
  if ranking.any(visit => visit.school == school and visit.disputed > 0) { return none }
  best = try recommended(ranking)
  if best.disputed > 0 { best.school } else { none }
}
