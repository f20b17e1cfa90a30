// What the marks and the rules, taken together, say about each machine.
import ./inventory { Machine }
import ./next_check
import ./rule { Rule }

pub table Standing | title: Str {
  needy            | "Needs the fix"
  missed           | "Needs it, but missed"
  fine             | "Works without it"
  affected         | "Untested, affected"
  spared           | "Untested, not affected"
}

pub data Judged { machine: Machine, standing: Standing, is_disputed: Bool }

fn standing_of(machine: Machine, proposal: Rule) -> Standing {
  match machine.mark {
    :needy => if proposal.includes(machine) { :needy } else { :missed }
    :fine => :fine
    :untested => if proposal.includes(machine) { :affected } else { :spared }
  }
}

// Every machine is there once, in order, and all that's said of it is true.
pub spec fn are_judged(machines: [Machine], rules: [Rule], judged: [Judged]) -> Bool {
  identical(judged.map(each => each.machine), machines)
    and every each in judged { each.is_true_to(rules) }
}

spec fn Judged.is_true_to(self, rules: [Rule]) -> Bool {
  is_included = rules.first() is some(proposal) and proposal.includes(@machine)
  has_its_standing = match @standing {
    :needy => @machine.mark == :needy and is_included
    :missed => @machine.mark == :needy and not is_included
    :fine => @machine.mark == :fine
    :affected => @machine.mark == :untested and is_included
    :spared => @machine.mark == :untested and not is_included
  }

  has_its_standing
    and @is_disputed == (@machine.mark == :untested and next_check.is_disputed(@machine, rules))
}

// The first of the rules is the proposal.
pub fn judge(machines: [Machine], rules: [Rule]) -> List<Judged> {
  require rules.size > 0
  claim are_judged(machines, rules, result)

  machines.map(machine => Judged {
    machine,
    standing: standing_of(machine, rules[0]),
    is_disputed: machine.mark == :untested and next_check.sure_to_refute(machine, rules) > 0,
  })
}

pub fn only(judged: [Judged], wanted: Standing) -> List<Judged> {
  judged.filter(each => each.standing == wanted)
}

pub proof fn agrees_with_the_lists(machines: [Machine], rules: [Rule], judged: [Judged]) {
  require rules.size > 0 and are_judged(machines, rules, judged)
  claim rules[0].lists_the_missed(machines, only(judged, :missed).map(each => each.machine))
  claim rules[0].lists_the_affected(machines, only(judged, :affected).map(each => each.machine))

  if judged.size > 0 {
    last = judged.size - 1
    agrees_with_the_lists(machines[..last], rules, judged[..last])
  }
}

pub fn Judged.text(self) -> Text {
  if @is_disputed { "{@standing.title}, disputed" } else { @standing.title }
}
