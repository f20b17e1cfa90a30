// An invented district to practice on. Its fault is known, so a check there can be simulated.
import ../rules/clause { Clause, Condition }
import ../rules/inventory { Inventory, Machine, Mark }
import ./reading

const bytes: [u8] = embed "sample.csv"

pub fn text() -> Text { bytes.utf8() else panic("the sample is UTF-8") }

pub fn district() -> Inventory {
  reading.read_inventory("Sample district", text()).inventory catch _ {
    panic("the sample is valid")
  }
}

const causes: List<Clause> = [
  Clause {
    conditions: [
      Condition { column: "Graphics", test: :equal, value: "Intel HD 4000" },
      Condition { column: "Panel", test: :equal, value: "4K" },
    ],
  },
  Clause {
    conditions: [
      Condition { column: "Board", test: :equal, value: "Toros T2" },
      Condition { column: "BIOS", test: :at_most(:version), value: "1.9" },
    ],
  },
]

// These are known by name, since renaming a value doesn't change which machines have the fault.
const faulty: List<Text> = names_with_fault(district())

fn names_with_fault(inventory: Inventory) -> List<Text> {
  inventory.machines
    .filter(machine => causes.any(cause => cause.includes(machine, inventory.columns)))
    .map(machine => machine.name)
}

// What a technician would find on checking this machine. The search never sees it.
pub fn true_mark(machine: Machine) -> Mark {
  if faulty.has(machine.name) { :needy } else { :fine }
}
