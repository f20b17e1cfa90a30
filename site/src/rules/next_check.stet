// Picks the machine that's most worth walking to.
import ./inventory { Inventory, Machine }
import ./kinds { Kind, are_the_kinds, kinds_of }
import ./measure { Value }
import ./rule { Rule }
import ./schools { School, is_in }

// Rivals only explain the marks so far, and may all overlook a second cause. So when they agree,
// hardware that nobody has checked is still worth a look.
pub type Reason = disputed | unexplored

// `twins` counts the other untested machines that have the same hardware.
pub data Suggestion { machine: Machine, reason: Reason, twins: Int }

// Checking a machine refutes at least this many rivals, whichever way it turns out.
pub fn sure_to_refute(machine: Machine, rivals: [Rule]) -> Int {
  claim result == min(
    rivals.count(rival => rival.includes(machine)),
    rivals.count(rival => not rival.includes(machine)),
  )

  votes = rivals.count(rival => rival.includes(machine))
  min(votes, rivals.size - votes)
}

pub spec fn is_disputed(machine: Machine, rivals: [Rule]) -> Bool {
  (any rival in rivals { rival.includes(machine) })
    and (any rival in rivals { not rival.includes(machine) })
}

// Nobody has checked this machine, or any that's identical to it.
pub spec fn is_unexplored(machine: Machine, inventory: Inventory) -> Bool {
  every other in inventory.machines {
    other.mark == :untested or not inventory.are_identical(machine, other)
  }
}

// Of machines that split the rivals equally well, this returns the first.
fn most_disputed(machines: [Machine], rivals: [Rule]) -> Machine? {
  claim (result is none)
    == every each in machines { each.mark != :untested or not is_disputed(each, rivals) }
  claim if result is some(best) {
    (any each in machines { identical(each, best) })
      and best.mark == :untested
      and is_disputed(best, rivals)
      and every each in machines {
        each.mark != :untested or sure_to_refute(each, rivals) <= sure_to_refute(best, rivals)
      }
  }

  untested = machines.filter(machine => machine.mark == :untested)
  best = try untested.max_by(machine => sure_to_refute(machine, rivals))
  if sure_to_refute(best, rivals) > 0 { best } else { none }
}

// `skipped` names machines that the technician can't get to, and `school` is where they are.
pub fn suggest(
  inventory: Inventory,
  rivals: [Rule],
  skipped: Set<Text>,
  school: School? = none,
) -> Suggestion? {
  // Nobody is sent to a machine that isn't there, that's been checked, or that they've skipped. Nor
  // are they sent to another school.
  claim if result is some(next) {
    inventory.machines.has(next.machine)
      and next.machine.mark == :untested
      and not skipped.has(next.machine.name)
      and is_in(next.machine, school)
  }

  claim if result is some(next) {
    match next.reason {
      :disputed => is_disputed(next.machine, rivals)
      :unexplored => is_unexplored(next.machine, inventory)
    }
  }

  claim if result is some(next) {
    next.twins + 1 == inventory.machines.count(each => {
      each.mark == :untested and inventory.are_identical(next.machine, each)
    })
  }

  // This holds whatever the rules are, so a poor search can't end the checks early.
  claim every each in inventory.machines {
    if is_unexplored(each, inventory) and not skipped.has(each.name) and is_in(each, school) {
      result is not none
    }
  }

  claim every each in inventory.machines {
    if each.mark == :untested
        and not skipped.has(each.name)
        and is_in(each, school)
        and is_disputed(each, rivals) {
      result is some(next)
        and next.reason == :disputed
        and sure_to_refute(each, rivals) <= sure_to_refute(next.machine, rivals)
    }
  }

  kinds = kinds_of(inventory)
  twins = Map.of(kinds, kind => (kind.hardware, kind.untested - 1))
  reachable = within_reach(inventory, kinds, skipped, school)
  disputed = most_disputed(reachable, rivals)
  machine = disputed else try least_familiar(inventory, distances_of(inventory, kinds), reachable)
  reason: Reason = if disputed is none { :unexplored } else { :disputed }
  prove any each in inventory.machines { identical(each, machine) }
  proof counts_its_twins(inventory, kinds, machine)
  Suggestion { machine, reason, twins: twins[inventory.hardware_of(machine)] }
}

// An answer says more about a common kind of machine, so those come first, and win a tie.
fn within_reach(
  inventory: Inventory,
  kinds: [Kind],
  skipped: Set<Text>,
  school: School?,
) -> List<Machine> {
  claim every each in result {
    not skipped.has(each.name)
      and is_in(each, school)
      and any other in inventory.machines { identical(other, each) }
  }

  claim every each in inventory.machines {
    skipped.has(each.name)
      or not is_in(each, school)
      or any other in result { identical(other, each) }
  }

  untested = Map.of(kinds, kind => (kind.hardware, kind.untested))
  var reachable =
    inventory.machines.filter(machine => not skipped.has(machine.name) and is_in(machine, school))
  reachable.sort_by(machine => -untested[inventory.hardware_of(machine)])
  reachable
}

pub const longest_sheet = 20

pub type SheetSize = Int where 1 <= it <= longest_sheet

// Returns what would be suggested, in order, if each machine and its twins were skipped in turn.
pub fn check_sheet(
  inventory: Inventory,
  rivals: [Rule],
  skipped: Set<Text>,
  school: School?,
  size: SheetSize,
) -> List<Machine> {
  claim result.size <= size
  claim every each in result {
    inventory.machines.has(each)
      and each.mark == :untested
      and not skipped.has(each.name)
      and is_in(each, school)
      and (is_disputed(each, rivals) or is_unexplored(each, inventory))
  }

  claim every later in 0..result.size {
    every earlier in 0..later { not inventory.are_identical(result[earlier], result[later]) }
  }

  // It's only short if it has every kind of hardware that could be suggested there.
  claim result.size == size or every each in inventory.machines {
    if each.mark == :untested
        and not skipped.has(each.name)
        and is_in(each, school)
        and (is_disputed(each, rivals) or is_unexplored(each, inventory)) {
      any listed in result { inventory.are_identical(listed, each) }
    }
  }

  kinds = kinds_of(inventory)
  distances = distances_of(inventory, kinds)
  var left = within_reach(inventory, kinds, skipped, school), sheet = List<Machine>()
  while sheet.size < size {
    invariant every each in left {
      not skipped.has(each.name)
        and is_in(each, school)
        and (any other in inventory.machines { identical(other, each) })
        and every listed in sheet { inventory.hardware_of(listed) != inventory.hardware_of(each) }
    }

    invariant every each in inventory.machines {
      skipped.has(each.name)
        or not is_in(each, school)
        or (any other in left { identical(other, each) })
        or any listed in sheet { inventory.are_identical(listed, each) }
    }

    machine = most_disputed(left, rivals) else least_familiar(inventory, distances, left) else break
    hardware = inventory.hardware_of(machine)
    left.retain(other => inventory.hardware_of(other) != hardware)
    sheet.push(machine)
  }

  sheet
}

proof fn counts_its_twins(inventory: Inventory, kinds: [Kind], machine: Machine) {
  require are_the_kinds(inventory, kinds)
  claim every kind in kinds {
    if kind.hardware == inventory.hardware_of(machine) {
      kind.untested == inventory.machines.count(each => {
        each.mark == :untested and inventory.are_identical(machine, each)
      })
    }
  }
}

// For each kind of hardware that nobody has checked, how far it is from all that have been.
fn distances_of(inventory: Inventory, kinds: [Kind]) -> Map<List<Value>, Int> {
  proved require are_the_kinds(inventory, kinds)
  claim every each in inventory.machines {
    result.has(inventory.hardware_of(each)) == is_unexplored(each, inventory)
  }

  prove every each in inventory.machines {
    every kind in kinds {
      if kind.hardware == inventory.hardware_of(each) {
        is_unexplored(each, inventory) == not kind.is_checked()
      }
    }
  } by {
    unexplored_means_unchecked(inventory, kind, each)
  }

  checked = kinds.filter(kind => kind.is_checked())
  Map.of(kinds.filter(kind => not kind.is_checked()), kind => {
    (kind.hardware, checked.map(other => kind.distance_to(other)).min() else 0)
  })
}

// Returns a machine whose hardware is furthest from all that have been checked.
fn least_familiar(
  inventory: Inventory,
  distances: Map<List<Value>, Int>,
  machines: [Machine],
) -> Machine? {
  proved require every each in machines {
    distances.has(inventory.hardware_of(each)) == is_unexplored(each, inventory)
  }

  claim if result is some(found) {
    (any each in machines { identical(each, found) }) and is_unexplored(found, inventory)
  }

  claim result is not none or every each in machines { not is_unexplored(each, inventory) }

  unexplored = machines.filter(machine => distances.has(inventory.hardware_of(machine)))
  try unexplored.max_by(machine => distances[inventory.hardware_of(machine)])
}

proof fn unexplored_means_unchecked(inventory: Inventory, kind: Kind, machine: Machine) {
  require kind.is_counted_from(inventory) and kind.hardware == inventory.hardware_of(machine)
  claim is_unexplored(machine, inventory) == not kind.is_checked()
}
