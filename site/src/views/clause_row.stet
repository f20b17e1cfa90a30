// One clause, with the machines that it accounts for and the buttons that change it.
import icons { Icon }
import ../rules/clause { Clause, show_value }
import ../workbench
import ./clause_editor
import ./machine_lists { MachineLinks }
import ./spotlight { SpotlightRow }

pub view ClauseRow(clause: Clause) {
  live included = workbench.machines.filter(machine => clause.includes(machine, workbench.columns))
  live fine = @included.filter(machine => machine.mark == :fine)
  live is_locked = workbench.locked.has(clause)

  // Another clause may then move under the pointer, so the button ignores a second click.
  fn toggle_lock() {
    workbench.apply(if @is_locked { :unlock(clause) } else { :lock([clause]) })
  }

  <SpotlightRow
    clauses={[clause]}
    class="clause"
    class.locked={@is_locked}
    class.aside={not @fine.is_empty()}
  >
    <div class="words">
      <Conditions clause={clause}/>
      if @fine.is_empty() {
        <p class="note reach">
          "Includes {@included.count(it => it.mark == :needy)} needy"
          " and {@included.count(it => it.mark == :untested)} untested"
        </p>
      } else {
        <p class="objection">
          <b>"Set aside. "</b>
          "This locked clause isn't part of the rule while it includes "
          <MachineLinks machines={@fine}/>
          ", marked as fine."
        </p>
      }
      for name in clause.columns_missing_from(workbench.inventory) {
        <p class="objection">"This inventory has no column called {name}."</p>
      }
    </div>
    <div class="buttons">
      <button
        class="ghost small"
        aria-label="Edit {clause.text(workbench.columns)}"
        on.click={clause_editor.start_editing(clause)}
      >
        <Icon name={icons.pencil}/>
        "Edit"
      </button>
      <button
        class="small"
        class.ghost={not @is_locked}
        aria-label="{if @is_locked { "Unlock" } else { "Lock" }} {clause.text(workbench.columns)}"
        data-tip={
          if @is_locked { "Unlock, and let the marks decide" } else { "Keep this clause as it is" }
        }
        on.click={if event.click_count < 2 { toggle_lock() }}
      >
        <Icon name={if @is_locked { icons.lock } else { icons.lock_open }}/>
        if @is_locked { "Unlock" } else { "Lock" }
      </button>
    </div>
  </SpotlightRow>
}

view Conditions(clause: Clause) {
  <p class="conditions">
    for at, condition in clause.conditions key at {
      if at > 0 { <span class="and">" and "</span> }
      <span class="condition">
        "{condition.column} {condition.test.words()} "
        <b>{show_value(condition.value)}</b>
        {condition.ending(workbench.columns)}
      </span>
    }
  </p>
}
