// Combines clauses into the simplest rule that explains the marks, and a few rivals that explain
// them just as well but disagree about untested machines.
import ../rules/clause { Clause }
import ../rules/inventory { Inventory }
import ./clauses { Candidate }
import ./puzzle { Puzzle, condition_cost }
import ./reach { Reach }

pub type ClauseLimit = Int where 1 <= it <= 6
pub type ConditionLimit = Int where 1 <= it <= 5

// How short the grown part of a rule has to be. Locked clauses don't count.
pub data Limits { clauses: ClauseLimit = 3, conditions: ConditionLimit = 3 }

const most_rules = 6
const beam_width = 80
const clause_cost = 5

// A rival may be about two conditions longer than the simplest rule.
const rival_allowance = 2 * condition_cost + 8

// `clauses` are places in the list of candidates, in order.
data Draft { clauses: List<Size>, reach: Reach, cost: Int }

// Returns the clauses to add to those in force, for each rule. The proposal is the first.
pub fn search(inventory: Inventory, in_force: [Clause], limits: Limits) -> List<List<Clause>> {
  claim result.size > 0

  puzzle = Puzzle(inventory, in_force)
  candidates = clauses.grow(puzzle, limits.conditions)
  drafts = combine(candidates, limits.clauses).map(draft => trimmed(candidates, draft))

  // Of equally simple rules, the one that touches the fewest untested machines does least harm.
  ranked = drafts.sorted_by(each => {
    (-each.reach.wanted.count(), each.cost, each.reach.untested.count())
  })

  best = ranked.first() else return [[]]
  with_rivals(best, ranked).map(draft => written_out(puzzle, candidates, draft))
}

// Clauses go in the order of their columns, so that they don't swap places from check to check.
fn written_out(puzzle: Puzzle, candidates: [Candidate], draft: Draft) -> List<Clause> {
  in_order = draft.clauses.sorted_by(at => candidates[at].terms)
  in_order.map(at => candidates[at].clause(puzzle))
}

// Returns the best drafts of each length.
fn combine(candidates: [Candidate], most_clauses: Int) -> List<Draft> {
  var drafts = List<Draft>(), beam: List<Draft> = [draft_of(candidates, [])]
  for _ in 0..most_clauses {
    beam = extended(candidates, beam)
    drafts.extend(beam)
  }

  drafts
}

fn extended(candidates: [Candidate], beam: [Draft]) -> List<Draft> {
  var steps = List<(Int, Int, Size, Size)>()
  for parent, draft in beam {
    explained = draft.reach.wanted.count()
    for at, candidate in candidates {
      wanted = candidate.reach.wanted
      gain = wanted.count() - wanted.count_shared(draft.reach.wanted)
      if gain > 0 {
        steps.push((-(explained + gain), draft.cost + candidate.cost, parent, at))
      }
    }
  }

  var taken = Set<List<Size>>()
  for (_, _, parent, at) in steps.sorted() {
    if taken.size == beam_width { break }
    taken.add((beam[parent].clauses + [at]).sorted())
  }

  taken.keys().map(chosen => draft_of(candidates, chosen))
}

// Later clauses can make an earlier one needless, and this drops any that they have.
fn trimmed(candidates: [Candidate], draft: Draft) -> Draft {
  var shortest = draft
  for clause in draft.clauses.sorted_by(at => -candidates[at].cost) {
    without = draft_of(candidates, shortest.clauses.filter(other => other != clause))
    if without.reach.wanted.has_all(draft.reach.wanted) { shortest = without }
  }

  shortest
}

fn draft_of(candidates: [Candidate], chosen: [Size]) -> Draft {
  var reach = Reach {}
  for at in chosen { reach.add_all(candidates[at].reach) }
  Draft { clauses: chosen, reach, cost: chosen.sum(at => candidates[at].cost + clause_cost) }
}

// Each rival that's added is the one least like those before it, allowing for how far-fetched it
// is.
fn with_rivals(best: Draft, drafts: [Draft]) -> List<Draft> {
  plausible = drafts.filter(draft => {
    draft.reach.wanted.has_all(best.reach.wanted) and draft.cost <= best.cost + rival_allowance
  })

  var chosen: List<Draft> = [best]
  while chosen.size < most_rules {
    next = plausible.max_by(draft => appeal(draft, chosen)) else break
    if appeal(next, chosen) == 0 { break }
    chosen.push(next)
  }

  chosen.sorted_by(draft => (draft.cost, draft.reach.untested.count()))
}

// It's zero for a draft that says the same of every untested machine as one that's been chosen.
fn appeal(draft: Draft, chosen: [Draft]) -> Int {
  novelty = chosen.map(other => draft.reach.disagreement(other.reach)).min() else 0
  strain = draft.cost - chosen[0].cost + 4
  1_000_000 * novelty / (strain * strain)
}
