// Where the technician is, and which school is most worth a visit.
import fields
import icons { Icon }
import extra/data_table
import widgets/dialog
import ../rules/schools { School }
import ../rules/visits
import ../workbench

// With more schools than this, the list can be searched.
const most_to_scan = 8

pub view WhereIAm(on.click) {
  live place = workbench.school?.title() else "Anywhere"

  <button
    class="small place"
    aria-label="Where I am: {@place}"
    aria-haspopup="dialog"
    on.click={on.click()}
  >
    <Icon name={icons.map_pin}/> <span>{@place}</span> <Icon name={icons.chevron_down}/>
  </button>
}

data Row { place: Int, title: Text, name: Text, disputed: Int, unexplored: Int }
Row is fields.Fields

pub view WhereToGo(on.close) {
  live rows = List.filled_by(workbench.ranking.size, place => {
    visit = workbench.ranking[place]
    Row {
      place,
      title: visit.school.title(),
      name: visit.school.name,
      disputed: visit.disputed,
      unexplored: visit.unexplored,
    }
  })

  live columns = [
    data_table.column("title", "School", sortable: false),
    data_table.column("disputed", "Disputed", sortable: false, numeric: true, searchable: false),
    data_table.column("unexplored", "Unchecked", sortable: false, numeric: true, searchable: false),
  ]
  live table = data_table.table(@rows, row => "{row.place}", @columns)

  fn choose(name: Text?) {
    workbench.choose_school(name)
    on.close()
  }

  <dialog.Dialog class="where" aria-label="Where to go" on.close={on.close()}>
    <div class="stack">
      <header>
        <h2 tabindex="-1" autofocus>"Where to go"</h2>
        <button class="ghost icon" aria-label="Close" on.click={on.close()}>
          <Icon name={icons.x}/>
        </button>
      </header>
      <p class="note">
        "Choose a school, and Check next stays there. The counts are kinds of hardware on its "
        "untested, unskipped machines: those that the rules dispute, and others that nobody has checked."
      </p>
      <div class="tools">
        <button aria-pressed={workbench.school is none} on.click={choose(none)}>
          if workbench.school is none { <Icon name={icons.check}/> }
          "Anywhere"
        </button>
        if @rows.size > most_to_scan { <data_table.Search table={@table}/> }
      </div>
      <data_table.Table table={@table} label="Schools" class="schools" cards={false}>
        view cell(row, field) {
          if field == "title" {
            <SchoolName row={row} on.click={choose(row.name)}/>
          } else {
            {@table.cell_text(row, field)}
          }
        }
      </data_table.Table>
      if @table.page_count > 1 {
        <data_table.Footer table={@table} label="Pages of schools"/>
      }
    </div>
  </dialog.Dialog>
}

view SchoolName(row: Row, on.click) {
  live is_here = workbench.school?.name == row.name

  <button
    class="link row-link"
    aria-current={if @is_here { "location" } else { none }}
    on.click={on.click()}
  >
    {row.title}
  </button>
  if visits.recommended(workbench.ranking)?.school.name == row.name {
    <span class="badge primary">"Recommended"</span>
  }
  if @is_here { <span class="badge">"You're here"</span> }
}

// Says so if the rules could only be told apart at another school.
pub view BetterSchool(school: School) {
  if visits.better_than(school, workbench.ranking) is some(better) {
    <div class="elsewhere">
      <p>"Nothing is disputed at this school, but something is at another."</p>
      <button on.click={workbench.choose_school(better.name)}>
        <Icon name={icons.map_pin}/> <span>"Switch to {better.title()}"</span>
      </button>
    </div>
  }
}
