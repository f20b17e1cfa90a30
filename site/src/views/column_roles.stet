// Says which columns are hardware, and how their values are ordered.
import icons { Icon }
import widgets/dialog
import ../rules/inventory { Column, Inventory, Role }
import ../rules/measure { are_same }
import ../workbench
import ./rename_dialog { RenameDialog }

const most_examples = 4

pub view HardwareDialog(on.close) {
  var renaming_in: Text? = none

  <dialog.Dialog class="roles-dialog" aria-label="Hardware" on.close={on.close()}>
    <div class="stack">
      <h2>"Hardware"</h2>
      <p class="note">
        "Rules are grown from the hardware columns, and machines that match in all of them count as identical."
      </p>
      <ColumnRoles
        inventory={workbench.inventory}
        offers_renaming={true}
        on.change={workbench.apply(:set_role(value.name, value.role))}
        on.rename={@renaming_in = value}
      />
      <footer><button on.click={on.close()}>"Done"</button></footer>
    </div>
  </dialog.Dialog>
  if workbench.columns.first_where(each => each.name == @renaming_in) is some(column) {
    <RenameDialog key={column.name} column={column} on.close={@renaming_in = none}/>
  }
}

pub view ColumnRoles(
  inventory: Inventory,
  offers_renaming: Bool = false,
  on.change: Column,
  on.rename: Text,
) {
  <ul class="roles">
    for column in inventory.columns {
      values = inventory.values_of(column).filter(value => not value.is_empty())
      <li class.unused={not column.is_hardware()}>
        <div><b>{column.name}</b> <small>{examples(column, values)}</small></div>
        <select
          aria-label="Use of {column.name}"
          value={column.role}
          on.change={on.change(Column { ..column, role: value })}
        >
          for role in Role.all {
            if role == column.role or suits(role, values) {
              <option value={role.name}>{role.title}</option>
            }
          }
        </select>
        if offers_renaming and column.is_hardware() and not values.is_empty() {
          <button
            class="ghost"
            aria-label="Rename a value of {column.name}"
            on.click={on.rename(column.name)}
          >
            <Icon name={icons.pencil}/>
            "Rename"
          </button>
        }
      </li>
    }
  </ul>
}

// A few odd values, such as "unknown", don't stop the rest from being put in order.
fn suits(role: Role, values: [Text]) -> Bool {
  scale = role.scale else return true
  values.any(value => scale.measure(value) is not none)
}

// Ordered values are shown in their order, so that a wrong guess at the scale is easy to see.
fn examples(column: Column, values: [Text]) -> Text {
  scale = column.role.scale
  is_ordered = scale is some(it) and it.orders(values)
  var shown = ""
  for at, value in values.first_items(most_examples) {
    if at > 0 {
      shown.add(
        if are_same(values[at - 1], value, scale) {
          " = "
        } else if is_ordered {
          " < "
        } else {
          ", "
        }
      )
    }

    shown.add(value)
  }

  if values.size > most_examples { "{shown} and {values.size - most_examples} more" } else { shown }
}
