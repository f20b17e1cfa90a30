// Carries the technician's marks over to a newer inventory, and finds those that it wouldn't have.
// Its machines already have their names on the page, from files/newer.stet.
import ./inventory { Column, Inventory, Machine, Mark, Winner, differs_only_in_marks }
import ./schools { Schools }

// The two have the same name, and are in the same school if both inventories give one.
spec fn is_namesake(earlier: Inventory, before: Machine, next: Inventory, now: Machine) -> Bool {
  before.name == now.name and Schools(earlier, next).are_same(before, now)
}

// They also match in every hardware column of `next` that `earlier` has too. There has to be such a
// column.
spec fn is_same_machine(
  earlier: Inventory,
  before: Machine,
  next: Inventory,
  now: Machine,
) -> Bool {
  opaque

  is_namesake(earlier, before, next, now)
    and (any column in next.columns { is_compared(column, earlier) })
    and every column in next.columns {
      not is_compared(column, earlier) or column.is_same_in(before, now)
    }
}

spec fn is_compared(column: Column, earlier: Inventory) -> Bool {
  column.role != :label and any other in earlier.columns { other.name == column.name }
}

pub spec fn carries_marks(
  earlier: Inventory,
  next: Inventory,
  winner: Winner,
  loaded: Inventory,
) -> Bool {
  differs_only_in_marks(next, loaded) and every at, machine in next.machines {
    is_carried(earlier, next, winner, machine, loaded.machines[at].mark)
  }
}

// No mark is made up, and none that still applies is lost, unless the file's was chosen over it.
spec fn is_carried(
  earlier: Inventory,
  next: Inventory,
  winner: Winner,
  machine: Machine,
  mark: Mark,
) -> Bool {
  if winner == :file and machine.mark != :untested { return mark == machine.mark }

  has_a_source = any before in earlier.machines {
    is_same_machine(earlier, before, next, machine)
      and before.mark != :untested
      and before.mark == mark
  }

  loses_none = every before in earlier.machines {
    not is_same_machine(earlier, before, next, machine)
      or before.mark == :untested
      or before.mark == mark
  }

  (mark == machine.mark or has_a_source) and (loses_none or not earlier.has_distinct_names())
}

// Whatever a file says, it only undoes a check of the same machine if that was chosen. This follows
// from `carries_marks`, and is here so that a slip in that rule can't allow such harm.
pub proof fn undoes_no_check(earlier: Inventory, next: Inventory, loaded: Inventory) {
  require carries_marks(earlier, next, :mine, loaded) and earlier.has_distinct_names()
  claim every before in earlier.machines {
    every at, now in next.machines {
      if before.mark != :untested and is_same_machine(earlier, before, next, now) {
        loaded.machines[at].mark == before.mark
      }
    }
  }
}

// What two inventories both say about a machine.
data Common { schools: Schools, hardware: List<Column> }

spec fn Common.is_of(self, earlier: Inventory, next: Inventory) -> Bool {
  identical(@schools, Schools(earlier, next)) and every column: Column {
    @hardware.has(column) == (next.columns.has(column) and is_compared(column, earlier))
  }
}

fn Common.new(earlier: Inventory, next: Inventory) -> Common {
  claim result.is_of(earlier, next)

  Common {
    schools: Schools(earlier, next),
    hardware: next.hardware_columns().filter(column => earlier.has_column(column.name)),
  }
}

// A check says nothing about a machine in another school, or one that has had a part replaced.
fn Common.is_unchanged(self, before: Machine, now: Machine) -> Bool {
  @schools.are_same(before, now)
    and not @hardware.is_empty()
    and @hardware.all(column => column.is_same_in(before, now))
}

fn Common.is_among(self, before: Machine, named: Map<Text, List<Machine>>) -> Bool {
  named.get(before.name) is some(namesakes) and namesakes.any(now => @is_unchanged(before, now))
}

proof fn Common.compares_rightly(
  self,
  earlier: Inventory,
  before: Machine,
  next: Inventory,
  now: Machine,
) {
  require @is_of(earlier, next)
  claim is_same_machine(earlier, before, next, now)
    == (before.name == now.name and @is_unchanged(before, now))
}

pub fn with_earlier_marks(take next: Inventory, earlier: Inventory, winner: Winner) -> Inventory {
  claim carries_marks(earlier, old next, winner, result)

  common = Common(earlier, next)
  known = Map.of(earlier.machines, machine => (machine.name, machine))
  for at, edit machine in next.machines {
    invariant every row, now in old next.machines {
      if row < at {
        is_carried(earlier, old next, winner, now, next.machines[row].mark)
      } else {
        next.machines[row].mark == now.mark
      }
    }

    before = known.get(machine.name) else continue
    proof common.compares_rightly(earlier, before, old next, machine)
    is_wanted = before.mark != :untested and (winner == :mine or machine.mark == :untested)
    if is_wanted and common.is_unchanged(before, machine) { machine.mark = before.mark }
  }

  next
}

// The checked machines of an earlier inventory whose marks a newer one doesn't have. One that's
// `overruled` is still there, unchanged, and one that's `lost` isn't.
pub data Unkept { overruled: List<Machine>, lost: List<Machine> }

spec fn has_its_mark(earlier: Inventory, before: Machine, loaded: Inventory) -> Bool {
  any now in loaded.machines {
    is_namesake(earlier, before, loaded, now) and now.mark == before.mark
  }
}

spec fn is_still_there(earlier: Inventory, before: Machine, loaded: Inventory) -> Bool {
  any now in loaded.machines { is_same_machine(earlier, before, loaded, now) }
}

pub fn unkept_marks(earlier: Inventory, loaded: Inventory) -> Unkept {
  // No check goes without a word, and there's no false alarm.
  spec gone =
    earlier.machines.filter(it => it.mark != :untested and not has_its_mark(earlier, it, loaded))
  claim identical(result.overruled, gone.filter(it => is_still_there(earlier, it, loaded)))
  claim identical(result.lost, gone.filter(it => not is_still_there(earlier, it, loaded)))

  common = Common(earlier, loaded)
  marks = Set.of(loaded.machines.map(it => (it.name, common.schools.of_next(it), it.mark)))
  prove every before: Machine {
    has_its_mark(earlier, before, loaded)
      == marks.has((before.name, common.schools.of_earlier(before), before.mark))
  }

  unkept = earlier.machines.filter(it => {
    it.mark != :untested and not marks.has((it.name, common.schools.of_earlier(it), it.mark))
  })

  named = loaded.machines.group_by(machine => machine.name)
  prove every before in unkept {
    every now in loaded.machines {
      is_same_machine(earlier, before, loaded, now)
        == (before.name == now.name and common.is_unchanged(before, now))
    }
  } by {
    common.compares_rightly(earlier, before, loaded, now)
  }

  prove identical(unkept, gone)
  prove every now in loaded.machines {
    named.get(now.name) is some(namesakes) and any each in namesakes { identical(each, now) }
  }

  prove every name, namesakes in named {
    every each in namesakes {
      each.name == name and any now in loaded.machines { identical(each, now) }
    }
  }

  prove every before in unkept {
    is_still_there(earlier, before, loaded) == common.is_among(before, named)
  }

  Unkept {
    overruled: unkept.filter(machine => common.is_among(machine, named)),
    lost: unkept.filter(machine => not common.is_among(machine, named)),
  }
}

// Returns the earlier hardware columns in which a replaced part wouldn't be noticed.
pub fn uncompared_columns(earlier: Inventory, next: Inventory) -> List<Text> {
  compared = next.hardware_columns().map(column => column.name)
  earlier.hardware_columns().map(column => column.name).filter(name => not compared.has(name))
}
