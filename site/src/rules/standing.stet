// What the marks and the rules, taken together, say about each machine.
import ./inventory { Machine }
import ./next_check
import ./rule { Rule }

pub table Standing | title: Str {
  needy            | "Needs the fix"
  missed           | "Needs it, but missed"
  fine             | "Works without it"
  affected         | "Untested, affected"
  spared           | "Untested, not affected"
}

pub data Judged { machine: Machine, standing: Standing, is_disputed: Bool }

pub fn standing_of(machine: Machine, proposal: Rule) -> Standing {
  match machine.mark {
    :needy => if proposal.includes(machine) { :needy } else { :missed }
    :fine => :fine
    :untested => if proposal.includes(machine) { :affected } else { :spared }
  }
}

// The first of the rules is the proposal.
pub fn judge(machines: [Machine], rules: [Rule]) -> List<Judged> {
  require rules.size > 0

  machines.map(machine => Judged {
    machine,
    standing: standing_of(machine, rules[0]),
    is_disputed: machine.mark == :untested and next_check.sure_to_refute(machine, rules) > 0,
  })
}

pub fn Judged.text(self) -> Text {
  if @is_disputed { "{@standing.title}, disputed" } else { @standing.title }
}
