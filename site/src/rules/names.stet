// Keeps track of a machine's own name, which isn't always its name on the page.
//
// Its own name is what its file calls it, which may be blank or shared. Its name on the page is
// `Machine.name`, which no other machine has, so marks and skips go by that. They're mostly the
// same, but a second PC1 is "PC1 (2)" on the page, and a blank in the seventh row is "Machine 7".
//
// When a file is loaded, `given_name_for` says whether to save the own name in
// `Machine.given_name`. Two functions read that back, and guess from the name on the page if it
// wasn't saved. Sheets and answers need just one name, which `own_names` gives. A newer inventory
// may use any of several, which `aliases` gives.
import ./inventory { Inventory, Machine }
import ./numbering
import ./schools { Schools }
import ./spelling { spelling_key }

// What a machine is called, with its row's number, if the file doesn't name it.
pub const nameless = "Machine"

// Returns the name that a file has `written`, unless the name on the page leaves no doubt of it.
// `before` is the same machine in the earlier inventory. A file that calls it by its name on the
// page says nothing new about its own name, and an export calls every machine so.
pub fn given_name_for(
  written: Text,
  page_name: Text,
  is_export: Bool,
  before: read Machine? = none,
) -> Text? {
  if before is some(known) and spelling_key(known.name) == spelling_key(written) {
    return known.given_name
  }

  if is_export or numbering.origins(page_name, nameless) == [written] { none } else { written }
}

// Returns each machine's own name, by its name on the page, which stands in for a blank one. If its
// own isn't known, as after an export, "PC1 (2)" is taken for a PC1 so long as there's another.
pub fn own_names(inventory: Inventory) -> Map<Text, Text> {
  in_use = Set.of(inventory.machines.map(machine => machine.name))
  Map.of(inventory.machines, machine => {
    own = machine.given_name
      else numbering.origins(machine.name, nameless).last_where(name => in_use.has(name))
      else panic("its name on the page is in use")
    (machine.name, if own.is_empty() { machine.name } else { own })
  })
}

// A school and a name, whatever their case and spaces.
pub data Identity { school: Text?, name: Text }

pub fn Identity.new(school: Text?, name: Str) -> Identity {
  Identity { school, name: spelling_key(name) }
}

// Returns what a newer inventory may call each of the earlier machines, with the likeliest first.
pub fn aliases(
  earlier: Inventory,
  school_columns: Schools,
  is_export: Bool,
) -> List<List<Identity>> {
  owned =
    earlier.machines.map(it => Identity(school_columns.of_earlier(it), it.given_name else it.name))
  owners = owned.group_by(identity => identity)
  List.filled_by(owned.size, at => {
    machine = earlier.machines[at]
    names: List<Text> = if school_columns.are_known() and machine.given_name is some(own) {
      // If its own name is shared within its school, only the page's can single it out.
      is_shared = owners[owned[at]].size > 1
      if is_export or is_shared { [machine.name, own] } else { [own, machine.name] }
    } else {
      numbering.origins(machine.name, nameless)
    }

    names.map(name => Identity(owned[at].school, name))
  })
}
