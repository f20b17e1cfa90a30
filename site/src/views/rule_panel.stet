// The proposed rule, a clause at a time, and how it fits the marks.
import icons { Icon }
import widgets/menus
import ../search/rivals { Limits }
import ../workbench
import ./clause_editor
import ./clause_row { ClauseRow }
import ./problems { Contradictions, Missed }

pub view RulePanel() {
  live clauses = workbench.rule.clauses()

  <section class="panel" aria-label="Proposed rule" tabindex="-1">
    <header>
      <h2>"Apply the display fix when…"</h2>
      <div class="row">
        <LengthSetting/>
        <button class="ghost small" on.click={clause_editor.start_writing()}>
          <Icon name={icons.plus}/>
          "Add a clause"
        </button>
      </div>
    </header>
    if @clauses.is_empty() {
      <p class="no-rule">
        if workbench.inventory.count(:needy) == 0 {
          "There's no rule yet. Mark a machine that needs the fix, and one will grow here."
        } else {
          "No short rule was found that includes a needy machine and no fine one."
        }
      </p>
    } else {
      <ol class="clauses">
        for clause in @clauses key clause { <ClauseRow clause={clause}/> }
      </ol>
    }
    if not workbench.rule.set_aside.is_empty() {
      <ul class="set-aside">
        for clause in workbench.rule.set_aside key clause { <ClauseRow clause={clause}/> }
      </ul>
    }
    <Figures/>
    <Missed/>
    <Contradictions/>
  </section>
}

view LengthSetting() {
  live limits = workbench.limits

  <menus.Popover class="ghost small" popup_label="Length">
    view label() { <Icon name={icons.ruler}/> "Length" }
    <div class="stack">
      <label>
        "Most clauses to grow: {@limits.clauses}"
        <input
          type="range"
          min="1"
          max="6"
          value={@limits.clauses}
          on.input={workbench.apply(:set_limits(Limits { ..@limits, clauses: value }))}
        />
      </label>
      <label>
        "Most conditions in each: {@limits.conditions}"
        <input
          type="range"
          min="1"
          max="5"
          value={@limits.conditions}
          on.input={workbench.apply(:set_limits(Limits { ..@limits, conditions: value }))}
        />
      </label>
      <p class="note">
        "A shorter rule is easier to trust, but may miss some machines. Locked clauses don't count."
      </p>
    </div>
  </menus.Popover>
}

view Figures() {
  live needy = workbench.inventory.count(:needy)
  live fine = workbench.machines.filter(machine => machine.mark == :fine)

  <ul class="figures">
    <li class="needy">
      <b>"{@needy - workbench.found.missed.size} of {@needy}"</b>
      " needy machines included"
    </li>
    <li class="fine">
      <b>"{@fine.count(machine => workbench.rule.includes(machine))} of {@fine.size}"</b>
      " fine machines included"
    </li>
    <li class="affected">
      <b>"{workbench.found.affected.size} of {workbench.inventory.count(:untested)}"</b>
      " untested machines affected"
    </li>
  </ul>
}
