// A dialog for writing a clause, which says what the clause would include as it's typed.
import icons { Icon }
import text_search
import widgets/combobox
import widgets/dialog
import ../rules/clause { Clause }
import ../rules/draft { Fault, Line, Relation }
import ../rules/inventory { scale_of }
import ../rules/measure { are_same }
import ../workbench

const most_choices = 50

// `original` is none for a new clause.
data Editing { original: Clause? }

var editing: Editing? = none
var lines = List<Line>()
var lines_made = 0

// This is none until every line is valid.
live written = clause_from(@lines)

pub fn start_editing(clause: Clause) {
  @lines = List.filled_by(clause.conditions.size, at => Line.of(at, clause.conditions[at]))
  @lines_made = @lines.size
  @editing = Editing { original: clause }
}

pub fn start_writing() {
  @lines = []
  add_line()
  @editing = Editing { original: none }
}

fn add_line() {
  columns = workbench.inventory.hardware_columns()
  unused = columns.first_where(column => not @lines.any(line => line.column == column.name))
  @lines.push(Line { id: @lines_made, column: unused?.name else columns.first()?.name else "" })
  @lines_made += 1
}

fn remove_line(id: Int) { @lines.retain(line => line.id != id) }

fn clause_from(typed: [Line]) -> Clause? {
  others = workbench.locked.filter(clause => clause != @editing?.original)
  Clause { conditions: typed.map(line => line.condition(workbench.inventory, others)) } catch _ {
    none
  }
}

fn fault_in(line: Line) -> Fault? {
  _ = line.condition(workbench.inventory) catch fault { return fault }
  none
}

fn save() {
  clause = copy (@written else return)
  workbench.apply(
    if @editing?.original is some(before) { :edit_clause(before, clause) } else { :lock([clause]) }
  )
  @editing = none
}

// A click outside doesn't close it, since that would lose what was typed.
pub view ClauseEditor() {
  if @editing is some(editing) {
    title = if editing.original is none { "Add a clause" } else { "Edit the clause" }
    <dialog.AlertDialog class="editor" aria-label={title} on.close={@editing = none}>
      <form on.submit={save()}>
        <h2>{title}</h2>
        <p class="note">"A machine is included if it meets all of these conditions."</p>
        for at, line in @lines { <LineFields line={edit @lines[at]}/> }
        <button type="button" class="ghost small add" on.click={add_line()}>
          <Icon name={icons.plus}/>
          "Add a condition"
        </button>
        <div role="status">
          if @written is some(clause) { <Preview clause={clause}/> }
        </div>
        <footer>
          <button type="button" on.click={@editing = none}>"Cancel"</button>
          <button class="primary" disabled={@written is none}>"Save and lock"</button>
        </footer>
      </form>
    </dialog.AlertDialog>
  }
}

view LineFields(edit line: Line) {
  live number = (@lines.find_where(each => each.id == @line.id) else 0) + 1
  live hardware = workbench.inventory.hardware_columns().map(column => column.name)
  live columns = if @hardware.has(@line.column) { @hardware } else { @hardware + [@line.column] }
  live choices = @line.choices(workbench.inventory)

  <div class="line">
    <select
      aria-label="Column {@number}"
      value={@line.column}
      on.change={@line = Line { id: @line.id, column: value }}
    >
      for name in @columns { <option value={name}>{name}</option> }
    </select>
    <select aria-label="Test {@number}" value={edit @line.relation}>
      for relation in Relation.all { <option value={relation.name}>{relation.words}</option> }
    </select>
    <div>
      if @line.relation.needs_value {
        <combobox.Combobox
          aria-label="Value {@number}"
          text={@line.value}
          options={matching(@choices, @line.value)}
          on.input={@line.value = value}
          on.pick={@line.value = value}
        >
          view row(choice) { {choice} }
        </combobox.Combobox>
      }
    </div>
    <button
      type="button"
      class="ghost icon"
      aria-label="Remove condition {@number}"
      disabled={@lines.size == 1}
      on.click={remove_line(@line.id)}
    >
      <Icon name={icons.x}/>
    </button>
    if @line.order_notice(workbench.columns) is some(notice) {
      <small class="warning order">{notice}</small>
    }
    if fault_in(@line) is some(fault) {
      <small class.danger={fault != :no_value}>{fault.text()}</small>
    } else if @line.relation is :equal | :different and not is_among(@line, @choices) {
      <small class="warning">"No machine has this value."</small>
    }
  </div>
}

// A value that's complete offers the rest too, so that it needn't be erased to see them.
fn matching(choices: [Text], typed: Str) -> List<Text> {
  is_complete = choices.has(typed)
  found = choices.filter(choice => is_complete or text_search.contains(choice, typed))
  found.first_items(most_choices)
}

fn is_among(line: Line, choices: [Text]) -> Bool {
  condition = line.condition(workbench.inventory) catch _ { return false }
  scale = scale_of(workbench.columns, line.column)
  choices.any(choice => are_same(choice, condition.value, scale))
}

view Preview(clause: Clause) {
  live included = workbench.machines.filter(machine => clause.includes(machine, workbench.columns))
  live fine = @included.filter(machine => machine.mark == :fine).map(machine => machine.name)

  if @fine.is_empty() {
    <p class="preview">
      "It includes {@included.count(it => it.mark == :needy)} needy and "
      "{@included.count(it => it.mark == :untested)} untested, and no machine that's marked as fine."
    </p>
  } else {
    <p class="preview unsafe">
      "It includes {@fine.size.with_noun("machine", "machines")} marked as fine, such as {@fine[0]}. "
      "If you save it like this, it'll be set aside."
    </p>
  }
}
