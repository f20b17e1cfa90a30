// Proposes a hardware rule from the computers that a technician has checked.
import widgets/dialog
import widgets/shortcuts
import widgets/toasts
import widgets/tooltips
import ./views/check_panel { CheckPanel }
import ./views/clause_editor { ClauseEditor }
import ./views/fleet_panel { FleetPanel }
import ./views/machine_dialog { MachineDialog }
import ./views/rivals_panel { RivalsPanel }
import ./views/rule_panel { RulePanel }
import ./views/top_bar { TopBar }
import ./workbench

type Command = undo | redo

const commands: List<shortcuts.Command<Command>> = [
  shortcuts.Command { id: :undo, label: "Undo", keys: "mod+z" },
  shortcuts.Command { id: :redo, label: "Redo", keys: "mod+shift+z" },
]

view Page() {
  var listener = shortcuts.Listener()

  <div
    class="page"
    on.keydown={match @listener.press(event, commands) else return {
      :undo => workbench.undo_change()
      :redo => workbench.redo_change()
    }}
  >
    <TopBar/>
    <main>
      <div class="rule"><RulePanel/></div>
      <div class="next"><div class="first"><CheckPanel/></div><RivalsPanel/></div>
      <div class="fleet"><FleetPanel/></div>
    </main>
    if workbench.opened is some(opened) { <MachineDialog judged={opened}/> }
    <ClauseEditor/>
    <dialog.ConfirmDialog/>
    <toasts.ToastList/>
    <tooltips.Tooltips/>
  </div>
}
