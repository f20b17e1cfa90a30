// Takes a new name for one of a column's values, and says what that will do before it's done.
import widgets/dialog
import ../rules/inventory { Column }
import ../rules/renaming { Plan, Rename }
import ../workbench

// A click outside doesn't close it, since that would lose what was typed.
pub view RenameDialog(column: Column, on.close) {
  live choices = renaming.choices(workbench.inventory, column)
  var chosen: Text = @choices.first() else ""
  var typed = ""
  live asked = Rename { column: column.name, value: @chosen, typed: @typed }
  live verdict = @asked.verdict(workbench.inventory, workbench.locked)
  live count = renaming.count_with(workbench.inventory, column, @chosen)

  fn confirm() {
    workbench.apply(:rename(@asked))
    on.close()
  }

  <dialog.AlertDialog class="rename" aria-label="Rename a value" on.close={on.close()}>
    <form on.submit={confirm()}>
      <h2>"Rename a value"</h2>
      <label>
        <span>{column.name}</span>
        <select aria-label="Value of {column.name}" value={edit @chosen}>
          // Another tab may have taken it away, and no other value should seem to be chosen then.
          if not @choices.has(@chosen) { <option value={@chosen}>{@chosen}</option> }
          for choice in @choices { <option value={choice}>{choice}</option> }
        </select>
      </label>
      <label>
        "New name"
        <input value={edit @typed} autocomplete="off" autocapitalize="none" spellcheck="false"/>
      </label>
      <div class="effect" role="status">
        <p><b>{@count.with_noun("machine has", "machines have")}</b> " this value."</p>
        match @verdict {
          :allowed(plan) if plan.is_joining => <p>"It will join " <b>{plan.name}</b> "."</p>
          :allowed(plan) => <p>
            "It will be called " <b>{plan.name}</b> ", and won't join another."
          </p>
          :refused(why) => <p class={if @typed.is_empty() { "muted" } else { "danger" }}>
            {why.text}
          </p>
        }
      </div>
      if @verdict is :allowed(plan) and not workbench.locked.is_empty() {
        <LockWarnings plan={plan}/>
      }
      <p class="note">
        "Your marks stay. A file that you load later is read as it's written, so correct it there too."
      </p>
      <footer>
        <button type="button" on.click={on.close()}>"Cancel"</button>
        <button class="primary" disabled={@verdict is :refused(_)}>"Rename"</button>
      </footer>
    </form>
  </dialog.AlertDialog>
}

view LockWarnings(plan: Plan) {
  live warnings = plan.lock_warnings(workbench.inventory, workbench.locked)

  if not @warnings.is_empty() {
    <div class="alert warning locks" role="status">
      <p>"Locked clauses aren't rewritten, so you may need to edit them afterward."</p>
      <ul>
        for at, each in @warnings key at {
          <li>
            <b>{each.clause.text(workbench.columns)}</b>
            " includes {each.before.with_noun("machine", "machines")}, and will include {each.after}."
            if each.will_be_set_aside { " It'll be set aside, for including a fine machine." }
          </li>
        }
      </ul>
    </div>
  }
}
