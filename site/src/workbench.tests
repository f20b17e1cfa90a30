// Works through the page at random, beside a plain model of the marks, the locks, renames and Undo.
// After each step, all that the page draws is worked out again from the rule's words.
import random
import test_tabs { BrowserTab, css }
import ./page_helpers { clauses, figures, fill_in_rename, mark, open_with, review_answers }

with test_tabs

// a and b are identical, so they can contradict each other.
table Computer | graphics: Str | memory: Int {
  a            | "Intel"       | 4
  b            | "Intel"       | 4
  c            | "Intel"       | 16
  d            | "AMD"         | 4
  e            | "AMD"         | 8
}

type Step =
  | check(Computer, Mark)
  | answer(List<(Computer, Mark)>, takes_the_files: Bool)
  | rename(Computer, graphics: Text)
  | toggle_first_lock
  | undo
  | redo
  | reload

data Model { marks: List<Mark>, graphics: List<Text>, locked: List<Text> = [] }

fn number(text: Str) -> Int { text.to_int() else panic("not a number: {text}") }

fn Model.meets(self, computer: Computer, words: Str) -> Bool {
  match words.words().list() {
    ["Graphics", "is", name] => @graphics[Int(computer)] == name
    ["Graphics", "is", "not", name] => @graphics[Int(computer)] != name
    ["Memory", "is", size] => computer.memory == number(size)
    ["Memory", "is", "not", size] => computer.memory != number(size)
    ["Memory", "is", "at", "most", size] => computer.memory <= number(size)
    ["Memory", "is", "at", "least", size] => computer.memory >= number(size)
    else => panic("unknown condition: {words}")
  }
}

fn Model.is_included(self, computer: Computer, rule: [Text]) -> Bool {
  rule.any(clause => clause.split_text(" and ").list().all(words => @meets(computer, words)))
}

fn Model.names(self, marked: Mark, test: fn(Computer) -> Bool) -> List<Text> {
  Computer.all
    .filter(each => @marks[Int(each)] == marked and test(each))
    .map(each => Text(each.name))
}

fn Model.kinds(self, marked: Mark) -> List<(Text, Int)> {
  Computer.all
    .filter(each => @marks[Int(each)] == marked)
    .map(each => (@graphics[Int(each)], each.memory))
}

fn tiles(tab: BrowserTab, kind: Str) -> List<Text> {
  names = Computer.all.map(each => Text(each.name))
  names.filter(name => tab.count(css("button[data-standing={kind}][aria-label^='{name}:']")) == 1)
}

fn expect_to_show(tab: BrowserTab, model: Model) {
  shown = clauses(tab)
  included = model.names(:needy, each => model.is_included(each, shown))
  missed = model.names(:needy, each => not model.is_included(each, shown))
  fine = model.names(:fine, _ => true)
  affected = model.names(:untested, each => model.is_included(each, shown))
  spared = model.names(:untested, each => not model.is_included(each, shown))

  expect model.names(:fine, each => model.is_included(each, shown)).is_empty()
  expect tiles(tab, "needy") == included and tiles(tab, "missed") == missed
  expect tiles(tab, "fine") == fine
  expect tiles(tab, "affected") == affected and tiles(tab, "spared") == spared
  expect tab.texts(css(".missed button")) == missed
  expect figures(tab) == [
    "{included.size} of {included.size + missed.size}",
    "0 of {fine.size}",
    "{affected.size} of {affected.size + spared.size}",
  ]

  contradicted = model.kinds(:needy).filter(kind => model.kinds(:fine).has(kind))
  expect tab.count(css(".twins")) == Set.of(contradicted).size

  set_aside = model.locked.filter(
    clause => model.names(:fine, it => model.is_included(it, [clause])).size > 0
  )
  in_force = model.locked.filter(clause => not set_aside.has(clause))
  expect tab.texts(css(".clauses .locked .conditions")) == in_force
  expect tab.texts(css(".set-aside .conditions")) == set_aside

  tab.click("Affected ({affected.size})")
  expect tab.texts(css("tbody .link")) == affected
  tab.click("Map")
}

// Returns the review's two counts.
fn give_answers(tab: BrowserTab, given: [(Computer, Mark)], takes_the_files: Bool) -> List<Int> {
  rows = given.map(((computer, answer)) => "{computer.name},{answer.title}")
  review_answers(tab, "Name,Mark\n{rows.join("\n")}")
  if takes_the_files and tab.is_visible("Take the file's marks") {
    tab.click("Take the file's marks")
  }

  counts = tab.texts(css(".becoming strong")).map(text => number(text))
  tab.click("Load")
  counts
}

// Returns how many machines the page said have the value.
fn rename_graphics(tab: BrowserTab, value: Str, name: Str) -> Int {
  fill_in_rename(tab, "Graphics", value, name)
  count = number(tab.texts(css(".effect b"))[0].cut(' ').0)
  tab.press_in("New name", "enter")
  tab.click("Done")
  count
}

fn walk_through(steps: [Step]) {
  rows = Computer.all.map(
    each => "{each.name},{each.graphics},{each.memory},{if each == :a { "yes" } else { "" }}"
  )
  tab = open_with("Name,Graphics,Memory,Mark\n{rows.join("\n")}")
  var model = Model {
    marks: [:needy, :untested, :untested, :untested, :untested],
    graphics: Computer.all.map(each => Text(each.graphics)),
  }

  var past = List<Model>(), future = List<Model>()
  for step in steps {
    before = copy model
    match step {
      :check(computer, found_to_be) => {
        mark(tab, computer.name, found_to_be.title)
        model.marks[Int(computer)] = found_to_be
      }
      :answer(given, takes_the_files) => {
        for (computer, answer) in given {
          is_opposed = given.has((computer, :needy)) and given.has((computer, :fine))
          if answer != :untested
              and not is_opposed
              and (takes_the_files or before.marks[Int(computer)] == :untested) {
            model.marks[Int(computer)] = answer
          }
        }

        changes =
          [Mark.needy, :fine].map(to => model.names(to, it => before.marks[Int(it)] != to).size)
        expect give_answers(tab, given, takes_the_files) == changes
      }
      :rename(computer, name) => {
        value = before.graphics[Int(computer)]
        model.graphics = before.graphics.map(each => if each == value { name } else { each })
        expect rename_graphics(tab, value, name) == before.graphics.count(each => each == value)
      }
      :toggle_first_lock => if clauses(tab).first() is some(clause) {
        if model.locked.has(clause) {
          tab.click("Unlock {clause}")
          model.locked.retain(other => other != clause)
        } else {
          tab.click("Lock {clause}")
          model.locked.push(clause)
        }
      }
      :undo => if past.pop() is some(earlier) {
        tab.click("Undo")
        future.push(replace(edit model, earlier))
      }
      :redo => if future.pop() is some(later) {
        tab.click("Redo")
        past.push(replace(edit model, later))
      }
      :reload => {
        tab.reload()
        past.clear()
        future.clear()
      }
    }

    if step is not :undo | :redo and model != before {
      past.push(before)
      future.clear()
    }

    expect tab.is_disabled("Undo") == past.is_empty()
      and tab.is_disabled("Redo") == future.is_empty()
    expect_to_show(tab, model)
  }
}

// Opening a page is slow, so this takes a few long walks and not many generated ones.
test "the page agrees with a plain model" {
  set_time_limit(300s)
  var rng = random.new(each(0..3))
  walk_through(List.filled_by(30, _ => match rng.below(12) {
    0 | 1 => :toggle_first_lock
    2 | 3 => :undo
    4 => :redo
    5 => :reload
    else => :check(Computer.all[rng.below(Computer.all.size)], Mark.all[rng.below(Mark.all.size)])
  }))
}

test "the page agrees with the model through a lock, a contradiction and their undoing" {
  set_time_limit(120s)
  walk_through([
    :check(:e, :fine),
    :toggle_first_lock,
    :check(:b, :fine),
    :check(:d, :needy),
    :undo,
    :undo,
    :redo,
    :check(:e, :fine),
    :check(:c, :needy),
    :reload,
    :check(:b, :untested),
    :toggle_first_lock,
  ])
}

test "the page agrees with the model when the marks come as answers" {
  set_time_limit(300s)
  var rng = random.new(each(0..2))
  walk_through(List.filled_by(20, _ => match rng.below(6) {
    0 => :toggle_first_lock
    1 => :undo
    else => :answer(
      List.filled_by(
        3,
        _ => (Computer.all[rng.below(Computer.all.size)], Mark.all[rng.below(Mark.all.size)]),
      ),
      rng.below(2) == 0,
    )
  }))
}

test "the page agrees with the model when values are renamed" {
  set_time_limit(300s)
  var rng = random.new(each(0..2))
  names: List<Text> = ["Intel", "AMD", "VIA", "SiS"]
  walk_through(List.filled_by(25, _ => match rng.below(10) {
    0 | 1 => :toggle_first_lock
    2 => :undo
    3 => :redo
    4 => :reload
    5 | 6 => :check(Computer.all[rng.below(Computer.all.size)], Mark.all[rng.below(Mark.all.size)])
    else => :rename(Computer.all[rng.below(Computer.all.size)], names[rng.below(names.size)])
  }))
}
