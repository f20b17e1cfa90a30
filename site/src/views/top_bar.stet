// The page's title, and the buttons that act on the whole project.
import icons { Icon }
import ../files/sample
import ../workbench
import ./column_roles { HardwareDialog }
import ./export_menu { ExportMenu }
import ./load_dialog { LoadDialog }

pub view TopBar() {
  var is_choosing_hardware = false
  var is_loading = false

  <header class="top">
    <img src="/icon.svg" alt="" width="34" height="34"/>
    <hgroup>
      <h1>"School Computer Rule Finder"</h1>
      <p class="note">
        "{workbench.inventory.title} · {workbench.machines.size.with_noun("machine", "machines")}"
      </p>
    </hgroup>
    <div class="tools">
      <button
        class="ghost icon"
        aria-label="Undo"
        data-tip="Undo"
        disabled={not workbench.can_undo}
        on.click={workbench.undo_change()}
      >
        <Icon name={icons.undo_2}/>
      </button>
      <button
        class="ghost icon"
        aria-label="Redo"
        data-tip="Redo"
        disabled={not workbench.can_redo}
        on.click={workbench.redo_change()}
      >
        <Icon name={icons.redo_2}/>
      </button>
      <button class="ghost" aria-label="Hardware" on.click={@is_choosing_hardware = true}>
        <Icon name={icons.cpu}/><span class="wide-only">"Hardware"</span>
      </button>
      <ExportMenu/>
      <button class="primary" on.click={@is_loading = true}>
        <Icon name={icons.upload}/>"Load inventory"
      </button>
    </div>
  </header>
  if workbench.is_save_unreadable {
    <p class="alert warning" role="alert">
      "The work that was saved in this browser couldn't be read, so this is the sample."
    </p>
  }
  if workbench.is_sample { <Welcome/> }
  if @is_loading { <LoadDialog on.close={@is_loading = false}/> }
  if @is_choosing_hardware { <HardwareDialog on.close={@is_choosing_hardware = false}/> }
}

view Welcome() {
  live is_solved = workbench.found.rules.size == 1 and workbench.machines.all(machine => {
    workbench.rule.includes(machine) == (sample.true_mark(machine) == :needy)
  })

  <p class="welcome" class.solved={@is_solved}>
    if @is_solved {
      <b>"That's the fault. "</b>
      "With {workbench.machines.count(machine => machine.mark != :untested)} machines checked, the "
      "rule is right about all {workbench.machines.size} in this invented district. Now try your own inventory."
    } else {
      "Some computers in this invented district need a display fix, and nobody knows which. Press "
      <b>"Simulate check"</b>
      " a few times to watch the rule close in, or load your own inventory."
    }
  </p>
}
