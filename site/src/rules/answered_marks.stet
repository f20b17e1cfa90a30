// Gives machines the marks that answers.stet found for them, and says beforehand which will change.
import ./inventory { Inventory, Machine, Mark, Winner, differs_only_in_marks }

// Only an answered machine changes, and one that's been checked only if the file's mark was chosen.
pub spec fn is_answered(
  marks: Map<Text, Mark>,
  winner: Winner,
  before: Inventory,
  after: Inventory,
) -> Bool {
  opaque

  differs_only_in_marks(before, after) and every at, machine in before.machines {
    is_kept = not marks.has(machine.name) or (machine.mark != :untested and winner == :mine)
    if is_kept {
      after.machines[at].mark == machine.mark
    } else {
      marks.get(machine.name) == after.machines[at].mark
    }
  }
}

pub fn with_answers(
  take inventory: Inventory,
  marks: Map<Text, Mark>,
  winner: Winner,
) -> Inventory {
  claim is_answered(marks, winner, old inventory, result)

  for edit machine in inventory.machines { machine.mark = mark_after(machine, marks, winner) }
  inventory
}

fn mark_after(machine: Machine, marks: Map<Text, Mark>, winner: Winner) -> Mark {
  answer = marks.get(machine.name) else return machine.mark
  if machine.mark == :untested or winner == :file { answer } else { machine.mark }
}

// Returns the machines that these answers will give this mark, which the review counts.
pub fn becoming(
  mark: Mark,
  inventory: Inventory,
  marks: Map<Text, Mark>,
  winner: Winner,
) -> List<Machine> {
  // None is listed twice, so its size can be shown as a figure.
  claim result.size == inventory.machines.count(it => result.has(it))

  inventory.machines.filter(it => it.mark != mark and mark_after(it, marks, winner) == mark)
}

// The review's lists have just the machines whose marks change.
pub proof fn changes_as_reviewed(
  marks: Map<Text, Mark>,
  winner: Winner,
  before: Inventory,
  after: Inventory,
) {
  require is_answered(marks, winner, before, after)
  claim every mark: Mark {
    every at, machine in before.machines {
      becoming(mark, before, marks, winner).has(machine)
        == (machine.mark != mark and after.machines[at].mark == mark)
    }
  }

  // A check is never undone without a word, or unless that was chosen.
  claim every at, machine in before.machines {
    if machine.mark != :untested and after.machines[at].mark != machine.mark {
      winner == :file and disagreeing(before, marks).has(machine)
    }
  }
}

pub fn disagreeing(inventory: Inventory, marks: Map<Text, Mark>) -> List<Machine> {
  inventory.machines.filter(it => {
    it.mark != :untested and marks.get(it.name) is some(answer) and answer != it.mark
  })
}
