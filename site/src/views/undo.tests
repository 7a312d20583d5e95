// Undo and Redo. What they do to a copy is in marking.tests and copy_warning.tests.
import random
import test_tabs { css, open_tab, role, wait }
import ../rules/office { Office }
import ./driver { column, fill_in_case, open_case, saved }
import ./fixture { empty_office, open_imported, open_office }

with test_tabs

test "Undo takes back the latest change, and then the one before" {
  tab = open_office("/")
  expect tab.is_disabled("Undo the last change")
  open_case(tab, "First")
  open_case(tab, "Second")
  tab.click(role(:button, "Undo"))
  expect column(tab, "intake") == ["Ivy Intake", "First"]
  tab.click("Undo the last change")
  tab.reload()
  expect column(tab, "intake") == ["Ivy Intake"]
}

test "Undo says what it took back, and Redo does that again" {
  tab = open_office("/")
  tab.click("Lee Late")
  tab.click("Withdraw")
  tab.click("Undo")
  expect tab.is_visible("Undone: Withdrew Lee Late's permission.")
  expect tab.texts(css(".permission")) == ["Covers SSA, with no end date."]
  tab.click("Redo")
  expect tab.texts(css(".permission")) == ["None is on file, so no agency may be contacted."]
}

test "two cases that are undone by stray keys can both be brought back" {
  tab = open_office("/")
  for name in ["First", "Second"] { open_case(tab, name) }
  for _ in 0..2 { tab.press("ctrl+z") }
  tab.click("Redo")
  tab.press("ctrl+shift+z")
  expect column(tab, "intake") == ["Ivy Intake", "First", "Second"]
}

type Move = change | undo | redo | pause

test "Undo and Redo step through exactly the boards that there have been" {
  set_time_limit(120s)
  var rng = random.new(each(0..3))
  tab = open_office("/", books: empty_office())
  var boards: List<Office> = [saved(tab)], at = 0
  for number in 0..40 {
    match if number < 3 { Move.change } else { Move.all[rng.below(Move.all.size)] } {
      :change => {
        open_case(tab, "Case {number}")
        at += 1
        boards.truncate(at)
        boards.push(saved(tab))
      }
      :undo => {
        tab.press("ctrl+z")
        at = max(0, at - 1)
      }
      :redo => {
        tab.press("ctrl+shift+z")
        at = min(boards.size - 1, at + 1)
      }
      :pause => wait(1m)
    }

    expect saved(tab) == boards[at]
  }
}

test "Undo and Redo name each change, and Redo can't erase another tab's work" {
  tab = open_office("/")
  for name in ["First", "Second"] { open_case(tab, name) }
  for name in ["Second", "First"] {
    tab.click("Undo the last change")
    expect tab.is_visible("Undone: Opened a case for {name}.")
  }

  tab.click("Redo what was undone")
  expect tab.is_visible("Opened a case for First.") and tab.is_enabled("Redo what was undone")
  open_case(open_tab("/"), "Elsewhere")
  expect tab.is_disabled("Redo what was undone")
}

test "two tabs keep each other's cases, and neither can undo the other's" {
  first = open_office("/")
  second = open_tab("/")
  second.click("New case")
  fill_in_case(second, "From the second")
  open_case(first, "From the first")
  expect first.is_visible(role(:button, "Undo"))
  second.click("Open case")
  expect column(first, "intake") == ["Ivy Intake", "From the first", "From the second"]
  expect first.is_disabled("Undo the last change") and not first.is_visible(role(:button, "Undo"))
}

test "just the last 30 changes can be undone, and all of those redone" {
  set_time_limit(300s)
  tab = open_imported()
  for number in 1..=31 { open_case(tab, "N{number}") }
  for _ in 0..30 { tab.click("Undo the last change") }
  expect tab.is_disabled("Undo the last change") and column(tab, "intake") == ["Di", "N1"]
  for _ in 0..30 { tab.click("Redo what was undone") }
  expect tab.is_disabled("Redo what was undone") and column(tab, "intake").size == 32
}

test "reopening a case drops its outcome, and Undo brings back that and its closing" {
  tab = open_imported()
  tab.click("Ann")
  tab.click("Close case")
  tab.type("Closed on", "2027-02-01")
  tab.type("Outcome", "Moved away")
  tab.click("Close it")
  expect tab.texts(css(".result")) == ["Still unanswered after 12 days, when the case was closed."]

  tab.click("Reopen case")
  expect tab.texts(css("dialog .wait p")) == ["SSA · 40 days 10 days late"]
  expect not tab.is_visible("Outcome: Moved away")
  tab.click("Undo")
  expect tab.texts(css(".history li")).has("Feb 1 Case closed")
  expect tab.is_visible("Outcome: Moved away")
}
