// A few machines for a teacher to check, to look over and to download.
import browser
import fields
import icons { Icon }
import extra/data_table
import widgets/dialog
import ../files/writing
import ../rules/inventory { Machine }
import ../rules/names { own_names }
import ../rules/next_check { SheetSize, longest_sheet }
import ../workbench
import ./cell_fields { cell_columns, cell_in, cells_of }

// It's kept here so that it outlasts the dialog.
var size: SheetSize = 5

pub view SheetDialog(on.close) {
  live machines = next_check.check_sheet(
    workbench.inventory, workbench.found.rules, workbench.skipped, workbench.school, @size,
  )
  live title = if workbench.school is some(school) {
    "Check sheet for {school.title()}"
  } else {
    "Check sheet"
  }

  fn download() {
    Files.download(File([writing.check_sheet(workbench.inventory, @machines)], "{@title}.csv"))
  }

  <dialog.Dialog class="check-sheet" aria-label="Check sheet" on.close={on.close()}>
    <div class="stack">
      <h2 tabindex="-1" autofocus>{@title}</h2>
      <p class="note">
        "Whoever checks these writes evet or hayır in its Mark column, as its title asks in Turkish "
        "and English. It doesn't say what the rules expect."
      </p>
      <label class="size">
        "Most machines"
        <select value={@size} on.change={@size = value}>
          for each in 1..=longest_sheet { <option value="{each}">"{each}"</option> }
        </select>
      </label>
      if @machines.is_empty() {
        <p class="empty">"The sheet is empty, since Check next has nothing to offer here."</p>
      } else {
        <Listed machines={@machines}/>
        if @machines.size < @size {
          <p class="note short">"Check next has no other kind of hardware to offer here."</p>
        }
      }
      <footer>
        <button on.click={on.close()}>"Close"</button>
        <button class="primary" disabled={@machines.is_empty()} on.click={download()}>
          <Icon name={icons.download}/>
          "Download"
        </button>
      </footer>
    </div>
  </dialog.Dialog>
}

data Row { id: Text, name: Text, cells: List<Text> }
Row is fields.Fields

view Listed(machines: List<Machine>) {
  live names = own_names(workbench.inventory)
  live rows = machines.map(machine => Row {
    id: machine.name,
    name: @names[machine.name],
    cells: cells_of(machine, workbench.columns),
  })

  live columns =
    [data_table.column("name", "Machine", sortable: false)] + cell_columns(workbench.columns)
  live table = data_table.table(@rows, row => row.id, @columns)

  <data_table.Table table={@table} label="Machines to check" class="listed">
    view cell(row, field) {
      if field == "name" { <b>{row.name}</b> } else { {cell_in(row.cells, field)} }
    }
  </data_table.Table>
}
