// The page's title, and the buttons that act on the whole project.
import icons { Icon }
import ../workbench
import ./column_roles { HardwareDialog }

pub view TopBar() {
  var is_choosing_hardware = false

  <header class="top">
    <img src="/icon.svg" alt="" width="34" height="34"/>
    <hgroup>
      <h1>"School Computer Rule Finder"</h1>
      <p class="note">
        "{workbench.inventory.title} · {workbench.machines.size.with_noun("machine", "machines")}"
      </p>
    </hgroup>
    <div class="tools">
      <button
        class="ghost icon"
        aria-label="Undo"
        data-tip="Undo"
        disabled={not workbench.can_undo}
        on.click={workbench.undo_change()}
      >
        <Icon name={icons.undo_2}/>
      </button>
      <button
        class="ghost icon"
        aria-label="Redo"
        data-tip="Redo"
        disabled={not workbench.can_redo}
        on.click={workbench.redo_change()}
      >
        <Icon name={icons.redo_2}/>
      </button>
      <button class="ghost" on.click={@is_choosing_hardware = true}>
        <Icon name={icons.cpu}/>"Hardware"
      </button>
    </div>
  </header>
  if @is_choosing_hardware { <HardwareDialog on.close={@is_choosing_hardware = false}/> }
}
