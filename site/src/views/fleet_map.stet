// Every machine as a small screen, in a row for each value of a column.
import icons { Icon }
import ../rules/clause { show_value }
import ../rules/inventory { Column }
import ../rules/standing { Judged, Standing }
import ../workbench

// With more rows than this, only those near the window are drawn.
const most_drawn_at_once = 30

data Shelf { key value: Text, machines: List<Judged> }

// It's kept here so that it outlasts a visit to another tab of the panel.
var chosen_column = ""

live column = column_to_group_by(workbench.inventory.columns, @chosen_column)
live shelves = if @column is some(column) { shelves_by(column) } else { [] }

fn column_to_group_by(columns: [Column], chosen: Str) -> Column? {
  columns.first_where(each => each.name == chosen) else try columns.first()
}

fn shelves_by(by_column: Column) -> List<Shelf> {
  groups = workbench.judged.group_by(each => each.machine.cell(by_column.name))
  workbench.inventory.values_of(by_column).map(value => Shelf { value, machines: groups[value] })
}

fn Shelf.tally(self) -> Text {
  untested = @machines.count(each => each.machine.mark == :untested)
  if untested == 0 { return "All checked" }
  "{@machines.count(each => each.standing == :affected)} of {untested} untested affected"
}

pub view FleetMap() {
  <div class="key">
    <Legend/>
    <label>
      "Rows"
      <select value={@column?.name else ""} on.change={@chosen_column = value}>
        for each in workbench.inventory.columns { <option value={each.name}>{each.name}</option> }
      </select>
    </label>
  </div>
  <div class="shelves">
    if @shelves.size <= most_drawn_at_once {
      for shelf in @shelves { <ShelfRow shelf={shelf}/> }
    } else {
      for shelf in @shelves row_height 70 { <ShelfRow shelf={shelf}/> }
    }
  </div>
}

view ShelfRow(shelf: Shelf) {
  <div class="shelf">
    <p><b>{show_value(shelf.value)}</b> <small>{shelf.tally()}</small></p>
    <div class="tiles">
      for each in shelf.machines key each.machine.name { <Tile judged={each}/> }
    </div>
  </div>
}

view Tile(judged: Judged) {
  live machine = judged.machine
  live is_dimmed =
    workbench.spotlight is some(lit) and not lit.any(it => it.includes(@machine, workbench.columns))

  <button
    class="plain tile"
    class.disputed={judged.is_disputed}
    class.dimmed={@is_dimmed}
    class.next={workbench.suggestion?.machine.name == @machine.name}
    data-standing={judged.standing}
    aria-label="{@machine.name}: {judged.text()}"
    data-tip="{@machine.name}: {judged.text()}"
    on.click={workbench.open_machine(@machine.name)}
  >
    <Glyph standing={judged.standing}/>
  </button>
}

// A checked machine has a sign as well as a color.
view Glyph(standing: Standing) {
  match standing {
    :needy => <Icon name={icons.wrench}/>
    :missed => <Icon name={icons.triangle_alert}/>
    :fine => <Icon name={icons.check}/>
    else => {}
  }
}

view Legend() {
  <ul class="legend">
    for standing in Standing.all {
      count = workbench.judged.count(each => each.standing == standing)
      if count == 0 { continue }
      <li>
        <span class="tile" data-standing={standing}><Glyph standing={standing}/></span>
        "{standing.title} " <b>"{count}"</b>
      </li>
    }
    <li>
      <span class="tile disputed"></span>
      "Rules disagree " <b>"{workbench.judged.count(each => each.is_disputed)}"</b>
    </li>
  </ul>
}
