// Lists of machines inside a sentence. A long one is cut short until the rest is asked for.
import ../rules/inventory { Machine }
import ../workbench

const most_links = 8
const most_names = 12

// Each name opens its machine.
pub view MachineLinks(machines: List<Machine>) {
  <span class="machine-links">
    <ShortList machines={machines} most_at_first={most_links}>
      view item(machine) {
        <button type="button" class="link" on.click={workbench.open_machine(machine.name)}>
          {machine.name}
        </button>
      }
    </ShortList>
  </span>
}

// It's for a review, and ends its sentence.
pub view MachineNames(machines: List<Machine>) {
  <ShortList machines={machines} most_at_first={most_names}>
    view item(machine) { <b>{machine.name}</b> }
  </ShortList>
  "."
}

view ShortList(machines: List<Machine>, most_at_first: Size, item: view(Machine)) {
  var shows_all = false
  live shown = if @shows_all { machines.size } else { min(machines.size, most_at_first) }

  for at, machine in machines[..@shown] {
    if at > 0 { ", " }
    item(machine)
  }
  if @shown < machines.size {
    " and "
    <button type="button" class="link" on.click={@shows_all = true}>
      "{machines.size - @shown} more"
    </button>
  }
}
