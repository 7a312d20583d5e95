import random
import test_tabs { BrowserTab, open_tab, wait }
import ./rules/office { Office }
import ./views/driver { column, open_case, saved }
import ./views/fixture { empty_office, open_office }

with test_tabs

test "two cases that are undone by stray keys can both be brought back" {
  tab = open_office("/")
  for name in ["First", "Second"] { open_case(tab, name) }
  for _ in 0..2 { tab.press("ctrl+z") }
  tab.click("Redo")
  tab.press("ctrl+shift+z")
  expect column(tab, "intake") == ["Ivy Intake", "First", "Second"]
}

type Move = change | undo | redo | pause

test "Undo and Redo step through exactly the boards that there have been" {
  set_time_limit(120s)
  var rng = random.new(each(0..3))
  tab = open_office("/", books: empty_office())
  var boards: List<Office> = [saved(tab)], at = 0
  for number in 0..40 {
    match if number < 3 { Move.change } else { Move.all[rng.below(Move.all.size)] } {
      :change => {
        open_case(tab, "Case {number}")
        at += 1
        boards.truncate(at)
        boards.push(saved(tab))
      }
      :undo => {
        tab.press("ctrl+z")
        at = max(0, at - 1)
      }
      :redo => {
        tab.press("ctrl+shift+z")
        at = min(boards.size - 1, at + 1)
      }
      :pause => wait(1m)
    }

    expect saved(tab) == boards[at]
  }
}

test "Undo and Redo name each change, and Redo can't erase another tab's work" {
  tab = open_office("/")
  for name in ["First", "Second"] { open_case(tab, name) }
  for name in ["Second", "First"] {
    tab.click("Undo the last change")
    expect tab.is_visible("Undone: Opened a case for {name}.")
  }

  tab.click("Redo what was undone")
  expect tab.is_visible("Opened a case for First.") and tab.is_enabled("Redo what was undone")
  open_case(open_tab("/"), "Elsewhere")
  expect tab.is_disabled("Redo what was undone")
}
