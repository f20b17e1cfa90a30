// No mark is lost without cause. In this made-up fleet each computer has a room of its own, so
// there's never any doubt, however the names repeat and the rows move.
import ../rules/inventory { Mark }
import ./file_helpers { started, update }

type Name = blank | pc | tv
type Listed = earlier | newer | both

// A computer's room is its place in a list of these, so the room says which computer a row is.
data Computer { name: Name, is_amd: Bool, mark: Mark, listed: Listed, newer_row: u8 }

fn file_of(computers: [Computer], rooms: [Int], has_marks: Bool) -> Text {
  rows = rooms.map(room => {
    each = computers[room]
    name = if each.name == :blank { "" } else { each.name.name }
    "{name},{room},{if each.is_amd { "AMD" } else { "Intel" }},{if has_marks { each.mark.name } else { "" }}"
  })

  "Name,Room,Graphics,Mark\n{rows.join("\n")}"
}

test "a mark stays with its computer, whatever it's called and wherever its row goes" (
  computers: List<Computer>,
) {
  rooms = List.filled_by(computers.size, room => Int(room))
  before = rooms.filter(room => computers[room].listed != :newer)
  after = rooms
    .filter(room => computers[room].listed != :earlier)
    .sorted_by(room => computers[room].newer_row)
  if before.is_empty() or after.is_empty() { return }

  var project = started(file_of(computers, before, true))
  update(edit project, file_of(computers, after, false))
  for row, room in after {
    now = computers[room]
    namesakes = before.map(it => computers[it]).filter(other => other.name == now.name)

    // A name that each file has just once is one computer, which has changed rooms.
    has_moved = now.name != :blank
      and namesakes.size == 1
      and after.count(it => computers[it].name == now.name) == 1
      and namesakes[0].is_amd == now.is_amd
    expected = if before.has(room) {
      now.mark
    } else if has_moved {
      namesakes[0].mark
    } else {
      Mark.untested
    }

    expect project.inventory.machines[row].mark == expected
  }
}
