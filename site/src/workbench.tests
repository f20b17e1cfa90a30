// Works through the page at random, beside a plain model of the marks, the locks and Undo. After
// each step, all that the page draws is worked out again from the rule's words.
import random
import test_tabs { BrowserTab, css }
import ./page_helpers { clauses, figures, mark, open_with }

with test_tabs

// a and b are identical, so they can contradict each other.
table Computer | graphics: Str | memory: Int {
  a            | "Intel"       | 4
  b            | "Intel"       | 4
  c            | "Intel"       | 16
  d            | "AMD"         | 4
  e            | "AMD"         | 8
}

type Step =
  | check(Computer, Mark)
  | answer(List<(Computer, Mark)>, takes_the_files: Bool)
  | toggle_first_lock
  | undo
  | redo
  | reload

data Model { marks: List<Mark>, locked: List<Text> = [] }

fn number(text: Str) -> Int { text.to_int() else panic("not a number: {text}") }

fn meets(computer: Computer, words: Str) -> Bool {
  match words.words().list() {
    ["Graphics", "is", name] => computer.graphics == name
    ["Graphics", "is", "not", name] => computer.graphics != name
    ["Memory", "is", size] => computer.memory == number(size)
    ["Memory", "is", "not", size] => computer.memory != number(size)
    ["Memory", "is", "at", "most", size] => computer.memory <= number(size)
    ["Memory", "is", "at", "least", size] => computer.memory >= number(size)
    else => panic("unknown condition: {words}")
  }
}

fn is_included(computer: Computer, rule: [Text]) -> Bool {
  rule.any(clause => clause.split_text(" and ").list().all(words => meets(computer, words)))
}

fn Model.names(self, marked: Mark, test: fn(Computer) -> Bool) -> List<Text> {
  Computer.all
    .filter(each => @marks[Int(each)] == marked and test(each))
    .map(each => Text(each.name))
}

fn tiles(tab: BrowserTab, kind: Str) -> List<Text> {
  names = Computer.all.map(each => Text(each.name))
  names.filter(name => tab.count(css("button[data-standing={kind}][aria-label^='{name}:']")) == 1)
}

fn expect_to_show(tab: BrowserTab, model: Model) {
  shown = clauses(tab)
  included = model.names(:needy, each => is_included(each, shown))
  missed = model.names(:needy, each => not is_included(each, shown))
  fine = model.names(:fine, _ => true)
  affected = model.names(:untested, each => is_included(each, shown))
  spared = model.names(:untested, each => not is_included(each, shown))

  expect model.names(:fine, each => is_included(each, shown)).is_empty()
  expect tiles(tab, "needy") == included and tiles(tab, "missed") == missed
  expect tiles(tab, "fine") == fine
  expect tiles(tab, "affected") == affected and tiles(tab, "spared") == spared
  expect tab.texts(css(".missed button")) == missed
  expect figures(tab) == [
    "{included.size} of {included.size + missed.size}",
    "0 of {fine.size}",
    "{affected.size} of {affected.size + spared.size}",
  ]

  is_contradicted = model.marks[..2].has(:needy) and model.marks[..2].has(:fine)
  expect tab.count(css(".twins")) == Int(is_contradicted)

  set_aside =
    model.locked.filter(clause => model.names(:fine, it => is_included(it, [clause])).size > 0)
  in_force = model.locked.filter(clause => not set_aside.has(clause))
  expect tab.texts(css(".clauses .locked .conditions")) == in_force
  expect tab.texts(css(".set-aside .conditions")) == set_aside

  tab.click("Affected ({affected.size})")
  expect tab.texts(css("tbody .link")) == affected
  tab.click("Map")
}

// Returns the review's two counts.
fn load_answers(tab: BrowserTab, given: [(Computer, Mark)], takes_the_files: Bool) -> List<Int> {
  rows = given.map(((computer, answer)) => "{computer.name},{answer.title}")
  tab.click("Load answers")
  tab.type("Or paste cells from a spreadsheet", "Name,Mark\n{rows.join("\n")}")
  tab.click("Continue")
  if takes_the_files and tab.is_visible("Take the file's marks") {
    tab.click("Take the file's marks")
  }

  counts = tab.texts(css(".becoming strong")).map(text => number(text))
  tab.click("Load")
  counts
}

fn walk_through(steps: [Step]) {
  rows = Computer.all.map(
    each => "{each.name},{each.graphics},{each.memory},{if each == :a { "yes" } else { "" }}"
  )
  tab = open_with("Name,Graphics,Memory,Mark\n{rows.join("\n")}")
  var model = Model { marks: [:needy, :untested, :untested, :untested, :untested] }
  var past = List<Model>(), future = List<Model>()
  for step in steps {
    before = copy model
    match step {
      :check(computer, found_to_be) => {
        mark(tab, computer.name, found_to_be.title)
        model.marks[Int(computer)] = found_to_be
      }
      :answer(given, takes_the_files) => {
        for (computer, answer) in given {
          is_opposed = given.has((computer, :needy)) and given.has((computer, :fine))
          if answer != :untested
              and not is_opposed
              and (takes_the_files or before.marks[Int(computer)] == :untested) {
            model.marks[Int(computer)] = answer
          }
        }

        changes =
          [Mark.needy, :fine].map(to => model.names(to, it => before.marks[Int(it)] != to).size)
        expect load_answers(tab, given, takes_the_files) == changes
      }
      :toggle_first_lock => if clauses(tab).first() is some(clause) {
        if model.locked.has(clause) {
          tab.click("Unlock {clause}")
          model.locked.retain(other => other != clause)
        } else {
          tab.click("Lock {clause}")
          model.locked.push(clause)
        }
      }
      :undo => if past.pop() is some(earlier) {
        tab.click("Undo")
        future.push(replace(edit model, earlier))
      }
      :redo => if future.pop() is some(later) {
        tab.click("Redo")
        past.push(replace(edit model, later))
      }
      :reload => {
        tab.reload()
        past.clear()
        future.clear()
      }
    }

    if step is not :undo | :redo and model != before {
      past.push(before)
      future.clear()
    }

    expect tab.is_disabled("Undo") == past.is_empty()
      and tab.is_disabled("Redo") == future.is_empty()
    expect_to_show(tab, model)
  }
}

// Opening a page is slow, so this takes a few long walks and not many generated ones.
test "the page agrees with a plain model" {
  set_time_limit(300s)
  var rng = random.new(each(0..3))
  walk_through(List.filled_by(30, _ => match rng.below(12) {
    0 | 1 => :toggle_first_lock
    2 | 3 => :undo
    4 => :redo
    5 => :reload
    else => :check(Computer.all[rng.below(Computer.all.size)], Mark.all[rng.below(Mark.all.size)])
  }))
}

test "the page agrees with the model through a lock, a contradiction and their undoing" {
  set_time_limit(120s)
  walk_through([
    :check(:e, :fine),
    :toggle_first_lock,
    :check(:b, :fine),
    :check(:d, :needy),
    :undo,
    :undo,
    :redo,
    :check(:e, :fine),
    :check(:c, :needy),
    :reload,
    :check(:b, :untested),
    :toggle_first_lock,
  ])
}

test "the page agrees with the model when the marks come as answers" {
  set_time_limit(300s)
  var rng = random.new(each(0..2))
  walk_through(List.filled_by(20, _ => match rng.below(6) {
    0 => :toggle_first_lock
    1 => :undo
    else => :answer(
      List.filled_by(
        3,
        _ => (Computer.all[rng.below(Computer.all.size)], Mark.all[rng.below(Mark.all.size)]),
      ),
      rng.below(2) == 0,
    )
  }))
}
