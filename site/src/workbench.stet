// The project, which is saved in the browser, and all that follows from it.
import storage
import extra/undo
import ./files/sample
import ./rules/clause { Clause }
import ./rules/findings
import ./rules/inventory { Machine, Mark }
import ./rules/next_check
import ./rules/project { Change, Project }
import ./rules/rule { Rule }
import ./rules/schools
import ./rules/visits

pub const undo_steps = 50

// Undo would erase another tab's work, so that clears the history.
live store = storage.slot(
  "project",
  Project(sample.district(), is_sample: true),
  on.outside_change: forget_history(),
)

// Where the technician is. It's saved apart from the project, so that Undo leaves it alone.
live school_name = storage.slot<Text?>("school", none)

var history = undo.History<Project>.new(max_steps: undo_steps)

// The machines that the technician has passed over on this visit.
pub var skipped = Set<Text>()

// What the last check did to the rules, until anything else changes.
pub var outcome = ""

// The clauses that are under the pointer or were tabbed to, whose machines stand out on the map.
// The focus alone doesn't count, since a dialog that closes hands it back to a clause's button.
pub var spotlight: List<Clause>? = none

var opened_name: Text? = none

pub live inventory = @store.value.inventory
pub live columns = @inventory.columns
pub live machines = @inventory.machines
pub live locked = @store.value.locked
pub live limits = @store.value.limits
pub live is_sample = @store.value.is_sample
pub live is_save_unreadable = @store.is_unreadable

pub live school = if @school_name.value is some(name) {
  schools.named(@inventory, name)
} else {
  none
}

pub live can_undo = @history.can_undo()
pub live can_redo = @history.can_redo()

pub live found = findings.find(@inventory, @locked, @limits)
pub live rule = @found.rules[0]
pub live suggestion = next_check.suggest(@inventory, @found.rules, @skipped, @school)
pub live judged = @found.judged
pub live ranking = visits.ranked(@inventory, @judged, @skipped)
pub live opened = @judged.first_where(each => each.machine.name == @opened_name)

pub fn apply(change: Change) {
  before = @store.change(project => {
    earlier = copy project
    project.apply(change)
    if project == earlier { none } else { some(earlier) }
  })

  if change is :start_over(_, _) | :update_inventory(_, _) { forget_skips() }
  @history.record(before else return)
  leave_school_if_gone()
  clear_remarks()
}

pub fn undo_change() {
  var project = copy @store.value
  if @history.undo(edit project) { restore(project) }
}

pub fn redo_change() {
  var project = copy @store.value
  if @history.redo(edit project) { restore(project) }
}

fn restore(project: Project) {
  @store.set(project)
  leave_school_if_gone()
  clear_remarks()
}

// No name stands for Anywhere.
pub fn choose_school(name: Text?) { @school_name.set(name) }

fn leave_school_if_gone() {
  if @school_name.value is not none and @school is none { choose_school(none) }
}

fn forget_history() {
  @history.clear()
  clear_remarks()
}

// A row that's removed from under the pointer never hears it leave, so this ends its spotlight.
fn clear_remarks() {
  @outcome = ""
  @spotlight = none
}

pub fn record_check(machine: Machine, mark: Mark) {
  remark = outcome_of(machine, mark == :needy, @found.rules)
  apply(:mark([machine.name], mark))
  @outcome = remark
}

// The first of the rules is the proposal.
fn outcome_of(machine: Machine, is_needy: Bool, rules: [Rule]) -> Text {
  finding = "{machine.name} {if is_needy { "needs the fix" } else { "works without it" }}"
  if rules[0].clauses().is_empty() { return "{finding}." }

  verdict = if rules[0].includes(machine) == is_needy { "right" } else { "wrong" }
  refuted = rules.count(each => each.includes(machine) != is_needy)
  tally = if rules.size > 1 { " That refuted {refuted} of {rules.size} rules." } else { "" }
  "{finding}, so the proposal was {verdict}.{tally}"
}

pub fn skip(machine: Machine) { @skipped.add(machine.name) }

pub fn forget_skips() { @skipped.clear() }

pub fn shine_on(take clauses: List<Clause>?) { @spotlight = clauses }

pub fn open_machine(name: Str) { @opened_name = name }

pub fn close_machine() { @opened_name = none }
