// One machine, what the rule says of it, and its mark.
import widgets/dialog
import ../rules/inventory { Machine, Mark }
import ../rules/standing { Judged }
import ../workbench
import ./specs { Specs, whereabouts }

pub view MachineDialog(judged: Judged) {
  live machine = judged.machine
  live reasons =
    workbench.rule.clauses().filter(clause => clause.includes(@machine, workbench.columns))

  <dialog.Dialog aria-label={@machine.name} on.close={workbench.close_machine()}>
    <div class="stack">
      <hgroup>
        <h2>{@machine.name}</h2>
        <p class="note">{whereabouts(workbench.inventory, @machine)}</p>
      </hgroup>
      <Specs machine={@machine}/>
      <div class="verdict">
        if @reasons.is_empty() { <p>"The rule doesn't include this machine."</p> }
        for reason in @reasons key reason {
          <p>"The rule includes it: " <b>{reason.text(workbench.columns)}</b></p>
        }
        if judged.is_disputed { <p class="note">"A rival rule disagrees."</p> }
      </div>
      <MarkButtons machine={@machine}/>
      <footer><button autofocus on.click={workbench.close_machine()}>"Close"</button></footer>
    </div>
  </dialog.Dialog>
}

view MarkButtons(machine: Machine) {
  <div class="marks" role="group" aria-label="Mark">
    for mark in [Mark.needy, :fine, :untested] {
      <button
        data-mark={mark}
        aria-pressed={machine.mark == mark}
        on.click={workbench.apply(:mark([machine.name], mark))}
      >
        {mark.title}
      </button>
    }
  </div>
}
