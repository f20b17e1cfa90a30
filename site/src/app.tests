import test_tabs { css, open_tab }
import ./page_helpers {
  choose_school, clauses, figures, load_inventory, open_with, review_answers, suggested, two_rooms,
}
import ./rules/helpers { district }

with test_tabs

test "the first visit shows a rule for the sample district" {
  tab = open_tab("/")
  expect tab.is_visible("Sample district · 160 machines")
  expect clauses(tab) == ["Panel is 4K and Memory is at most 4 GB", "BIOS is 1.7"]
}

test "the example in README.md goes as it says" {
  tab = open_tab("/")
  load_inventory(tab, """
    Name,School,GPU,RAM,Mark
    PC1,Gazi,Intel,4 GB,yes
    PC2,Gazi,AMD,8 GB,no
    PC3,Gazi,Intel,8 GB,
    PC4,Ulus,AMD,4 GB,
    PC5,Ulus,Intel,4 GB,
    """)
  tab.click("Affected (2)")
  expect clauses(tab) == ["GPU is Intel"] and tab.texts(css("tbody .link")) == ["PC3", "PC5"]
  expect tab.texts(css(".rivals .wording")) == ["GPU is Intel", "RAM is at most 4 GB"]
  expect suggested(tab) == "PC3"
  tab.click("Works without it")
  expect clauses(tab) == ["RAM is at most 4 GB"] and suggested(tab) == "PC4"
  tab.click("Works without it")
  expect clauses(tab) == ["GPU is Intel and RAM is at most 4 GB"]
  expect tab.texts(css("tbody .link")) == ["PC5"] and suggested(tab) == "Nothing left to check"
}

test "the figures count the machines that the rule includes" {
  tab = open_with(two_rooms)
  expect clauses(tab) == ["Graphics is Intel"]
  expect tab.texts(css(".reach")) == ["Includes 1 needy and 3 untested"]
  expect figures(tab) == ["1 of 1", "0 of 1", "3 of 6"]
}

test "with no needy machine, the page says how to begin" {
  tab = open_with(two_rooms.replace("yes", ""))
  expect tab.has_text(css(".no-rule"), "Mark a machine that needs the fix")
  expect figures(tab) == ["0 of 0", "0 of 1", "0 of 7"]
}

test "the sample says so when its fault has been found" {
  set_time_limit(120s)
  tab = open_tab("/")
  for _ in 0..8 { tab.click("Simulate check") }
  expect tab.count(css(".solved")) == 0
  tab.click("Simulate check")
  expect tab.has_text(css(".solved"), "With 24 machines checked, the rule is right about all 160")
}

test "the page fits a phone, with the next check on its first screen" {
  set_time_limit(120s)
  tab = open_tab("/")
  tab.resize(360, 740)
  expect tab.bounding_box("Works without it").y < 740.0
  for showing in ["Map", "All machines (160)"] {
    tab.click(showing)
    expect not tab.overflows_horizontally(css("html"))
  }
}

test "schools, sheets and answers fit a phone, however long a school's name is" {
  set_time_limit(120s)
  long = "Şehit Öğretmen Mehmet Akif Ersoy Mesleki ve Teknik Anadolu Lisesi"
  tab = open_with(district.replace("Gazi", "Gazi {long}").replace("Fatih", long))
  tab.resize(360, 740)
  choose_school(tab, "Gazi {long}")
  expect not tab.overflows_horizontally(css("html"))
  tab.click("Switch to {long}")
  tab.click(css(".place"))
  expect not tab.overflows_horizontally(css("dialog"))
    and not tab.overflows_horizontally(css(".schools"))
  tab.click("Close")
  tab.click("Check sheet")
  expect not tab.overflows_horizontally(css("dialog")) and tab.bounding_box("Download").y < 700.0
  tab.click("Close")
  review_answers(tab, "Name,Mark\nPC2,evet\nf2,no\n{long.replace(" ", "")},no")
  expect not tab.overflows_horizontally(css("dialog"))
    and not tab.overflows_horizontally(css(".unused"))
}

test "work goes on when the browser can't save it, and the page says so" {
  tab = open_with(two_rooms)
  tab.set_storage_full(true)
  tab.click("Works without it")
  tab.click("Needs the fix")
  expect figures(tab)[..2] == ["2 of 2", "0 of 2"]
  expect tab.screen().contains("Your changes couldn't be saved")
}

test "a damaged save gives way to the sample, with a warning" {
  tab = open_with(two_rooms)
  tab.store(:local, "project", "\{")
  tab.reload()
  expect tab.is_visible("Sample district · 160 machines")
  expect tab.has_text(css(".alert"), "couldn't be read")
}

test "whatever is clicked, the page never shows a fine machine as included" {
  set_time_limit(300s)
  tab = open_with(two_rooms)
  for _ in 0..30 {
    tab.run_random_steps(8)
    expect figures(tab)[1].starts_with("0 of ")
  }
}
