// Grows clauses that include some needy machines and no fine one. Each starts from one needy
// machine, its seed, and gains conditions that the seed meets until the fine machines are all out.
import bitset { BitSet }
import ../rules/clause { Clause }
import ./puzzle { Puzzle }
import ./reach { Reach }

const beam_width = 32
const clauses_per_seed = 40

// After the first few seeds, only a machine that's still unexplained becomes one.
const thorough_seeds = 6
const most_seeds = 30

// `terms` are places in the puzzle's list, in order.
pub data Candidate { terms: List<Size>, reach: Reach, cost: Int }

// A term that could be added to a candidate, and how many marked machines would then be left.
data Step { parent: Size, term: Size, wanted: Int, fine: Int }

pub fn Candidate.clause(self, puzzle: Puzzle) -> Clause {
  Clause { conditions: @terms.map(term => puzzle.terms[term].condition) }
}

// Of candidates that include the same machines, only the cheapest is returned.
pub fn grow(puzzle: Puzzle, most_conditions: Int) -> List<Candidate> {
  var found = List<Candidate>(), explained = BitSet.new(), seeds_used = 0
  for seed in puzzle.seeds {
    if seeds_used == most_seeds { break }
    if seeds_used >= thorough_seeds and explained.has(seed) { continue }
    seeds_used += 1
    around = grow_around(puzzle, seed, most_conditions)
    if around.first() is some(best) { explained.add_all(best.reach.wanted) }
    found.append(around)
  }

  best_first(found)
}

fn best_first(take candidates: List<Candidate>) -> List<Candidate> {
  candidates.sort_by(each => (-each.reach.wanted.count(), each.cost))
  var seen = Set<List<List<u64>>>()
  candidates.retain(each => seen.add(each.reach.key()))
  candidates
}

fn grow_around(puzzle: Puzzle, seed: Size, most_conditions: Int) -> List<Candidate> {
  var usable = List<Size>()
  for at, term in puzzle.terms {
    if term.reach.wanted.has(seed) { usable.push(at) }
  }

  singles = usable.map(term => candidate_of(puzzle, [term]))
  var safe = singles.filter(each => each.reach.fine.is_empty())
  var beam = singles.filter(each => not each.reach.fine.is_empty())
  for _ in 1..most_conditions {
    steps = steps_from(puzzle, beam, usable)
    finished = take_steps(puzzle, beam, steps.filter(step => step.fine == 0), clauses_per_seed)
    safe.extend(finished.map(each => trimmed(puzzle, each)))
    beam = take_steps(puzzle, beam, steps.filter(step => step.fine > 0), beam_width)
  }

  best_first(safe).first_items(clauses_per_seed)
}

// Returns the steps that leave out another fine machine, the most promising first.
fn steps_from(puzzle: Puzzle, beam: [Candidate], usable: [Size]) -> List<Step> {
  var steps = List<Step>()
  for parent, candidate in beam {
    fine_before = candidate.reach.fine.count()
    for term in usable {
      fine = candidate.reach.fine.count_shared(puzzle.terms[term].reach.fine)
      if fine == fine_before { continue }
      wanted = candidate.reach.wanted.count_shared(puzzle.terms[term].reach.wanted)
      steps.push(Step { parent, term, wanted, fine })
    }
  }

  steps.sorted_by(step => (-step.promise(), beam[step.parent].cost + puzzle.terms[step.term].cost))
}

// This is the needy machines that are kept, times their share of all the marked ones that are.
fn Step.promise(self) -> Int { 1000 * @wanted * @wanted / (@wanted + @fine) }

fn take_steps(puzzle: Puzzle, beam: [Candidate], steps: [Step], most: Int) -> List<Candidate> {
  var taken = Set<List<Size>>()
  for step in steps {
    if taken.size == most { break }
    taken.add((beam[step.parent].terms + [step.term]).sorted())
  }

  taken.keys().map(terms => candidate_of(puzzle, terms))
}

// A later condition can make an earlier one needless, and this drops any that it has.
fn trimmed(puzzle: Puzzle, candidate: Candidate) -> Candidate {
  var shortest = candidate
  for term in candidate.terms.sorted_by(each => -puzzle.terms[each].cost) {
    if shortest.terms.size == 1 { break }
    without = candidate_of(puzzle, shortest.terms.filter(other => other != term))
    if without.reach.fine.is_empty() { shortest = without }
  }

  shortest
}

fn candidate_of(puzzle: Puzzle, terms: [Size]) -> Candidate {
  var reach = puzzle.terms[terms[0]].reach
  for term in terms[1..] { reach.retain_all(puzzle.terms[term].reach) }
  Candidate { terms, reach, cost: terms.sum(term => puzzle.terms[term].cost) }
}
