// Everything that the page concludes from the marks. The claims here are the page's promises.
import ../search/rivals { Limits }
import ./clause { Clause }
import ./contradictions { Contradiction }
import ./inventory { Inventory, Machine }
import ./rule { Rule, is_safe }
import ./standing { Judged }

// `rules` has the proposed rule, and then its rivals.
pub data Findings {
  rules: List<Rule>,
  judged: List<Judged>,
  missed: List<Machine>,
  affected: List<Machine>,
  contradictions: List<Contradiction>,
} where rules.size > 0

pub fn Findings.rule(self) -> read Rule { @rules[0] }

pub fn find(inventory: Inventory, locked: [Clause], limits: Limits) -> Findings {
  claim every each in result.rules { each.spares_the_fine(inventory.machines) }
  claim every each in result.rules { each.keeps(locked, inventory.machines) }
  claim result.rule().lists_the_missed(inventory.machines, result.missed)
  claim result.rule().lists_the_affected(inventory.machines, result.affected)
  claim inventory.count(:needy) - result.missed.size
    == inventory.machines.count(each => each.mark == :needy and result.rule().includes(each))

  // The map and the tables draw `judged`, so it has to agree with the lists and their figures.
  claim standing.are_judged(inventory.machines, result.rules, result.judged)
  claim standing.only(result.judged, :missed).map(each => each.machine) == result.missed
  claim standing.only(result.judged, :affected).map(each => each.machine) == result.affected

  claim contradictions.are_all_reported(inventory, result.contradictions)
  claim every each in result.contradictions { each.is_real(inventory) }
  claim contradictions.are_distinct(result.contradictions)

  machines = inventory.machines
  in_force = locked.filter(clause => is_safe(clause, machines))
  rules = rivals.search(inventory, in_force, limits).map(grown => Rule.vet(machines, locked, grown))
  judged = standing.judge(machines, rules)
  proof standing.agrees_with_the_lists(machines, rules, judged)
  Findings {
    judged,
    missed: rules[0].missed(machines),
    affected: rules[0].affected(machines),
    contradictions: contradictions.find(inventory),
    rules,
  }
}
