// The proposed rule, a clause at a time, and how it fits the marks.
import ../workbench
import ./clause_row { ClauseRow }

pub view RulePanel() {
  live clauses = workbench.rule.clauses()

  <section class="panel" aria-label="Proposed rule">
    <header><h2>"Apply the display fix when…"</h2></header>
    if @clauses.is_empty() {
      <p class="no-rule">
        if workbench.inventory.count(:needy) == 0 {
          "There's no rule yet. Mark a machine that needs the fix, and one will grow here."
        } else {
          "No short rule includes a needy machine without including a fine one."
        }
      </p>
    } else {
      <ol class="clauses">
        for clause in @clauses key clause.text() { <ClauseRow clause={clause}/> }
      </ol>
    }
    <Figures/>
  </section>
}

view Figures() {
  live needy = workbench.inventory.count(:needy)
  live fine = workbench.machines.filter(machine => machine.mark == :fine)

  <ul class="figures">
    <li class="needy">
      <b>"{@needy - workbench.found.missed.size} of {@needy}"</b>
      " needy machines included"
    </li>
    <li class="fine">
      <b>"{@fine.count(machine => workbench.rule.includes(machine))} of {@fine.size}"</b>
      " fine machines included"
    </li>
    <li class="affected">
      <b>"{workbench.found.affected.size} of {workbench.inventory.count(:untested)}"</b>
      " untested machines affected"
    </li>
  </ul>
}
