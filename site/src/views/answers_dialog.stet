// Takes answers from a file or the clipboard, and shows what they'll change before they're loaded.
import fields
import extra/data_table
import widgets/dialog
import ../files/answer_rows
import ../files/reading { Reading }
import ../rules/answered_marks { becoming, disagreeing }
import ../rules/answers { Unused }
import ../rules/inventory { Mark, Winner }
import ../workbench
import ./load_parts { Disagreement, SkippedTitles, Source }
import ./machine_lists { MachineNames }

pub view AnswersDialog(on.close) {
  var pending: Reading? = none
  var pasted = ""
  var problem = ""

  fn read_text(title: Str, text: Str) {
    @problem = ""
    @pending = reading.read_answers(title, text) catch refusal {
      @problem = refusal.text()
      return
    }
  }

  <dialog.AlertDialog class="load-answers" aria-label="Load answers" on.close={on.close()}>
    <div class="stack">
      if @pending is some(pending) {
        <Review read={pending} on.back={@pending = none} on.done={on.close()}/>
      } else {
        <h2>"Load answers"</h2>
        <p class="note">
          "Give a check sheet that's been filled in, or any cells with a Name column and a Mark "
          "column. Only marks will change, and you'll see which first."
        </p>
        <Source
          pasted={edit @pasted}
          problem={edit @problem}
          on.text={read_text(value.file_name else "Pasted answers", value.text)}
          on.cancel={on.close()}
        ></Source>
      }
    </div>
  </dialog.AlertDialog>
}

view Review(read: Reading, on.back, on.done) {
  var winner = Winner.mine
  live found = answers.sort_out(answer_rows.rows_in(read, workbench.inventory), workbench.inventory)

  fn load() {
    workbench.apply(:answer(@found.marks, @winner))
    on.done()
  }

  <h2 tabindex="-1" autofocus>{read.inventory.title}</h2>
  <ul class="becoming">
    for mark in [Mark.needy, :fine] {
      machines = becoming(mark, workbench.inventory, @found.marks, @winner)
      <li data-mark={mark}>
        <p><strong>"{machines.size}"</strong> " will become {mark.name}"</p>
        if not machines.is_empty() { <p class="note"><MachineNames machines={machines}/></p> }
      </li>
    }
  </ul>
  <Disagreement machines={disagreeing(workbench.inventory, @found.marks)} winner={edit @winner}/>
  if not @found.unused.is_empty() { <UnusedRows unused={@found.unused}/> }
  <SkippedTitles titles={read.titles}/>
  <footer>
    <button on.click={on.back()}>"Back"</button>
    <button class="primary" on.click={load()}>"Load"</button>
  </footer>
}

data Row { line: Text, name: Text, reason: Text }
Row is fields.Fields

view UnusedRows(unused: List<Unused>) {
  live rows = unused.map(it => Row { line: "{it.line}", name: it.name, reason: it.reason.text })
  live columns = [
    data_table.column("line", "Line", sortable: false),
    data_table.column("name", "Name", sortable: false),
    data_table.column("reason", "Reason", sortable: false),
  ]
  live table = data_table.table(@rows, row => row.line, @columns)

  <h3>"{unused.size.with_noun("row", "rows")} won't be used"</h3>
  <data_table.Table table={@table} label="Unused rows" class="unused" cards={false}/>
  if @table.page_count > 1 {
    <data_table.Footer table={@table} label="Pages of unused rows"/>
  }
}
