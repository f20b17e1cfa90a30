// A list of machines inside a sentence. Each name opens its machine.
import ../rules/inventory { Machine }
import ../workbench

const most_at_first = 8

pub view MachineLinks(machines: List<Machine>) {
  var shows_all = false
  live shown = if @shows_all { machines.size } else { min(machines.size, most_at_first) }

  <span class="machine-links">
    for at, machine in machines[..@shown] {
      if at > 0 { ", " }
      <button type="button" class="link" on.click={workbench.open_machine(machine.name)}>
        {machine.name}
      </button>
    }
    if @shown < machines.size {
      " and "
      <button type="button" class="link" on.click={@shows_all = true}>
        "{machines.size - @shown} more"
      </button>
    }
  </span>
}
