// Takes an inventory from a file or the clipboard, and shows how it was read before it's loaded.
import widgets/dialog
import ../files/newer
import ../files/reading { Reading }
import ../files/respelling
import ../files/sample
import ../rules/carry_over
import ../rules/inventory { Inventory, Winner }
import ../workbench
import ./column_roles { ColumnRoles }
import ./load_parts { Disagreement, SkippedTitles, Source }
import ./machine_lists { MachineNames }

pub view LoadDialog(on.close) {
  var pending: Reading? = none
  var pasted = ""

  <dialog.AlertDialog class="load" aria-label="Load an inventory" on.close={on.close()}>
    if @pending is some(pending) {
      <Review read={pending} on.back={@pending = none} on.done={on.close()}/>
    } else {
      <Choose pasted={edit @pasted} on.read={@pending = value} on.done={on.close()}/>
    }
  </dialog.AlertDialog>
}

view Choose(edit pasted: Text, on.read: Reading, on.done) {
  var problem = ""

  fn read_text(title: Str, text: Str) {
    on.read(reading.read_inventory(title, text) catch refusal {
      @problem = refusal.text()
      return
    })
  }

  action restart_sample() {
    skip if running

    if not workbench.is_sample and not await confirm_replacing() { return }
    workbench.apply(:start_over(sample.district(), true))
    await on.done()
  }

  <div class="stack">
    <h2>"Load an inventory"</h2>
    <p class="note">
      "It needs a row of headings, and then a row for each machine. A column called Mark can say "
      "yes or evet for a machine that needs the fix, and no or hayır for one that doesn't. Nothing "
      "leaves this browser."
    </p>
    <Source
      pasted={edit @pasted}
      problem={edit @problem}
      on.text={read_text(value.file_name else "Pasted inventory", value.text)}
      on.cancel={on.done()}
    >
      <button class="ghost aside" on.click={restart_sample()}>"Start over with the sample"</button>
    </Source>
  </div>
}

fn confirm_replacing() -> Bool {
  detail =
    "Its marks and locked clauses go too. Undo keeps only the last {workbench.undo_steps} changes, "
      + "and forgets them when you leave the page or another tab changes the work. "
      + "To keep a copy of your marks, export them first."
  await dialog.confirm(
    "Replace your inventory?",
    detail: detail,
    accept: "Replace",
    is_destructive: true,
  )
}

view Review(read: Reading, on.back, on.done) {
  var next = if workbench.is_sample {
    read
  } else {
    respelling.with_earlier_columns(read, workbench.inventory, workbench.locked)
  }

  var keeps_work = not workbench.is_sample
  var winner = Winner.mine
  live fitted = newer.fitted(@next, workbench.inventory, workbench.locked)
  live loaded = if @keeps_work {
    carry_over.with_earlier_marks(@fitted, workbench.inventory, @winner)
  } else {
    @next.inventory
  }

  fn load() {
    workbench.apply(
      if @keeps_work {
        :update_inventory(@fitted, @winner)
      } else {
        :start_over(@next.inventory, false)
      }
    )
    on.done()
  }

  <div class="stack">
    <h2 tabindex="-1" autofocus>{@next.inventory.title}</h2>
    <p class="summary">{summary(@loaded, read.named_by)}</p>
    <SkippedTitles titles={read.titles}/>
    if read.unread_marks > 0 {
      <p class="alert warning">
        "{read.unread_marks.with_noun("mark", "marks")} in the file couldn't be understood, and will be ignored."
      </p>
    }
    if @keeps_work { <MarksAtRisk next={@fitted} winner={edit @winner}/> }
    <ColumnRoles
      inventory={@next.inventory}
      on.change={@next.inventory.set_role(value.name, value.role)}
    />
    if not workbench.is_sample {
      <label>
        <input type="checkbox" checked={edit @keeps_work}/>
        "Keep my locked clauses, and my marks on machines that haven't changed"
      </label>
    }
    <footer>
      <button on.click={on.back()}>"Back"</button>
      <button class="primary" on.click={load()}>"Load"</button>
    </footer>
  </div>
}

view MarksAtRisk(next: Inventory, edit winner: Winner) {
  // This lists the marks that the file would overrule, whether or not that's chosen.
  live unkept = carry_over.unkept_marks(
    workbench.inventory,
    carry_over.with_earlier_marks(next, workbench.inventory, :file),
  )
  live uncompared = carry_over.uncompared_columns(workbench.inventory, next)
  live keeps_some = workbench.machines.count(machine => machine.mark != :untested)
    > @unkept.lost.size + if @winner == :file { @unkept.overruled.size } else { 0 }

  <Disagreement machines={@unkept.overruled} winner={edit @winner}/>
  if not @unkept.lost.is_empty() {
    <div class="alert warning unkept">
      <p>
        "You'll lose your mark on {@unkept.lost.size.with_noun("machine", "machines")} "
        "that this file lacks or describes differently: "
        <MachineNames machines={@unkept.lost}/>
      </p>
    </div>
  }
  if @keeps_some and not @uncompared.is_empty() {
    <div class="alert warning uncompared">
      <p>
        "This inventory has no hardware column called " <b>{@uncompared.join(" or ")}</b>
        ". Your marks are kept even where that part has been replaced."
      </p>
    </div>
  }
}

fn summary(loaded: Inventory, named_by: Text?) -> Text {
  naming = if named_by is some(heading) {
    "named by the column {heading}"
  } else {
    "named by number"
  }

  marks = "{loaded.count(:needy)} marked as needy and {loaded.count(:fine)} as fine"
  "{loaded.machines.size.with_noun("machine", "machines")}, {naming}, with {marks}."
}
