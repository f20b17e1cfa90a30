// Everything that the page concludes from the marks. The claims here are the page's promises.
import ../search/rivals { Limits }
import ./clause { Clause }
import ./contradictions { Contradiction }
import ./growth
import ./inventory { Inventory, Machine }
import ./rule { Rule, is_safe }
import ./standing { Judged }

// `rules` has the proposed rule, and then its rivals.
pub data Findings {
  rules: List<Rule>,
  judged: List<Judged>,
  missed: List<Machine>,
  affected: List<Machine>,
  contradictions: List<Contradiction>,
} where rules.size > 0

pub fn Findings.rule(self) -> read Rule { @rules[0] }

pub fn find(inventory: Inventory, locked: [Clause], limits: Limits) -> Findings {
  claim every each in result.rules { each.spares_the_fine(inventory.machines) }
  claim every each in result.rules { each.keeps(locked, inventory) }
  claim every each in result.rules {
    growth.is_well_grown(inventory, each.locked, each.grown, limits)
  }

  claim growth.is_fully_grown(inventory, result.rule().locked, result.rule().grown, limits)
  claim every each in result.rules[1..] { each.is_rival_of(result.rule(), inventory.machines) }
  claim result.rule().lists_the_missed(inventory.machines, result.missed)
  claim result.rule().lists_the_affected(inventory.machines, result.affected)
  claim inventory.count(:needy) - result.missed.size
    == inventory.machines.count(each => each.mark == :needy and result.rule().includes(each))

  // The map and the tables draw `judged`, so it has to agree with the lists and their figures.
  claim standing.are_judged(inventory.machines, result.rules, result.judged)
  claim standing.only(result.judged, :missed).map(each => each.machine) == result.missed
  claim standing.only(result.judged, :affected).map(each => each.machine) == result.affected

  claim contradictions.are_all_reported(inventory, result.contradictions)
  claim every each in result.contradictions { each.is_real(inventory) }
  claim contradictions.are_distinct(result.contradictions)

  machines = inventory.machines
  rules = rules_for(inventory, locked, limits)
  judged = standing.judge(machines, rules)
  proof standing.agrees_with_the_lists(machines, rules, judged)
  Findings {
    judged,
    missed: rules[0].missed(machines),
    affected: rules[0].affected(machines),
    contradictions: contradictions.find(inventory),
    rules,
  }
}

spec fn is_sound(rule: Rule, inventory: Inventory, locked: [Clause], limits: Limits) -> Bool {
  rule.spares_the_fine(inventory.machines)
    and rule.keeps(locked, inventory)
    and growth.is_well_grown(inventory, rule.locked, rule.grown, limits)
}

fn rules_for(inventory: Inventory, locked: [Clause], limits: Limits) -> List<Rule> {
  claim result.size > 0 and every each in result { is_sound(each, inventory, locked, limits) }
  claim growth.is_fully_grown(inventory, result[0].locked, result[0].grown, limits)
  claim every each in result[1..] { each.is_rival_of(result[0], inventory.machines) }

  in_force = locked.filter(clause => is_safe(clause, inventory))
  suggested = rivals.search(inventory, in_force, limits)
  screened = growth.screened(inventory, in_force, suggested[0], limits)
  completed = growth.completed(inventory, in_force, screened, limits)
  proposal = rule_from(inventory, locked, completed, limits)

  // The rivals need what the search overlooked too, or they wouldn't fit the marks as well.
  overlooked = completed[screened.size..]
  others = suggested[1..].map(clauses => {
    grown = growth.screened(inventory, in_force, clauses + overlooked, limits)
    rule_from(inventory, locked, grown, limits)
  })

  [proposal] + others.filter(each => each.is_rival_of(proposal, inventory.machines))
}

fn rule_from(inventory: Inventory, locked: [Clause], grown: [Clause], limits: Limits) -> Rule {
  spec in_force = locked.filter(clause => is_safe(clause, inventory))
  proved require growth.is_well_grown(inventory, in_force, grown, limits)
  claim is_sound(result, inventory, locked, limits)
  claim result.locked == in_force and result.grown == grown

  Rule.vet(inventory, locked, grown)
}
