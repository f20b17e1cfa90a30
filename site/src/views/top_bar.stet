// The page's title, and the buttons that act on the whole project.
import icons { Icon }
import ../workbench
import ./column_roles { HardwareDialog }
import ./export_menu { ExportMenu }
import ./load_dialog { LoadDialog }

pub view TopBar() {
  var is_choosing_hardware = false
  var is_loading = false

  <header class="top">
    <img src="/icon.svg" alt="" width="34" height="34"/>
    <hgroup>
      <h1>"School Computer Rule Finder"</h1>
      <p class="note">
        "{workbench.inventory.title} · {workbench.machines.size.with_noun("machine", "machines")}"
      </p>
    </hgroup>
    <div class="tools">
      <button
        class="ghost icon"
        aria-label="Undo"
        data-tip="Undo"
        disabled={not workbench.can_undo}
        on.click={workbench.undo_change()}
      >
        <Icon name={icons.undo_2}/>
      </button>
      <button
        class="ghost icon"
        aria-label="Redo"
        data-tip="Redo"
        disabled={not workbench.can_redo}
        on.click={workbench.redo_change()}
      >
        <Icon name={icons.redo_2}/>
      </button>
      <button class="ghost" on.click={@is_choosing_hardware = true}>
        <Icon name={icons.cpu}/>"Hardware"
      </button>
      <ExportMenu/>
      <button class="primary" on.click={@is_loading = true}>
        <Icon name={icons.upload}/>"Load inventory"
      </button>
    </div>
  </header>
  if workbench.is_sample {
    <p class="welcome">
      "Some of these classroom computers need a display fix, and nobody knows which. "
      "Press "
      <b>"Simulate check"</b>
      " a few times to watch the rule close in, or load your own inventory."
    </p>
  }
  if @is_loading { <LoadDialog on.close={@is_loading = false}/> }
  if @is_choosing_hardware { <HardwareDialog on.close={@is_choosing_hardware = false}/> }
}
