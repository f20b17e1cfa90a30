// What Undo brings back, and for how long.
import test_tabs { BrowserTab, css, open_tab }
import ./page_helpers { clauses, expect_tiles, figures, open_with, two_rooms }

with test_tabs

test "a mark can be undone and redone, and outlasts a reload" {
  tab = open_with(two_rooms)
  expect tab.is_disabled("Undo")
  tab.click("Works without it")
  tab.click("Undo")
  expect clauses(tab) == ["Graphics is Intel"] and not tab.has_text(css(".check"), "proposal was")
  tab.press("ctrl+shift+z")
  tab.reload()
  expect clauses(tab) == ["Memory is at most 4"]
}

test "two tabs share the work, and neither can undo the other's" {
  first = open_with(two_rooms)
  second = open_tab("/")
  first.click("Works without it")
  second.click("Needs the fix")
  expect figures(first)[..2] == ["2 of 2", "0 of 2"] and figures(second) == figures(first)
  expect first.is_disabled("Undo") and second.is_enabled("Undo")
}

// Starts over with the sample, and returns what the page said first.
fn replace_with_sample(tab: BrowserTab) -> Text {
  tab.click("Load inventory")
  tab.click("Start over with the sample")
  question = tab.texts(css("dialog")).first_where(text => text.contains("Replace your inventory?"))
  tab.click("Replace")
  question else panic("it asks first")
}

test "the question before Replace gives Undo's limits, and suggests exporting" {
  question = replace_with_sample(open_with("Name,GPU,Mark\na,Intel,yes\nb,AMD,"))
  for words in ["only the last 50 changes", "leave the page", "another tab", "export"] {
    expect question.contains(words)
  }
}

type Afterward = fills_undo | overfills_undo | reloads | uses_another_tab

test "Undo brings replaced work back for just as long as the question says" {
  set_time_limit(180s)
  tab = open_with("Name,GPU,Mark\na,Intel,yes\nb,AMD,")
  question = replace_with_sample(tab)
  afterward = each(Afterward.fills_undo, :overfills_undo, :reloads, :uses_another_tab)
  kept = question.words().list().filter_map(word => word.to_int()).first() else Int.max_value()

  // Replace was a change too.
  changes = match afterward {
    :fills_undo => 49
    :overfills_undo => 50
    else => 0
  }

  if changes > 0 { tab.click("Length") }
  for at in 0..changes { tab.type(css("input[type=range][max='5']"), "{1 + at % 2}") }
  if afterward == :reloads { tab.reload() }
  if afterward == :uses_another_tab { open_tab("/").click("Simulate check") }
  for _ in 0..=changes {
    if tab.is_enabled("Undo") { tab.click("Undo") }
  }

  is_promised = match afterward {
    :reloads => not question.contains("leave the page")
    :uses_another_tab => not question.contains("another tab")
    else => changes < kept
  }

  expect tab.is_visible("Test school · 2 machines") == is_promised
  if is_promised { expect_tiles(tab, ["a: Needs the fix", "b: Untested"]) }
}
