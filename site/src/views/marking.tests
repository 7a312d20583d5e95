// "Mark as sent", which reminds just those who were numbered in the copy.
import json
import random
import test_tabs { BrowserTab, css, open_tab, wait }
import ../rules/office { Agency }
import ./driver {
  download_backup, go, held_back, hint, numbered, numbered_names, offices, remove_inquiry, resting,
  restore, save_in_another_tab, saved, turn_to, warning, warnings, withdraw,
}
import ./fixture { add_waiting, empty_office, open_imported, open_office, record, ssa, today, va }

with test_tabs

test "marking a letter as sent rests its cases, and keeps their days" {
  tab = open_office("/follow-ups")
  tab.click("Copy")
  tab.click("Mark as sent")
  expect offices(tab) == ["SSA Nothing due", "VA 1 case, 1 urgent"]
  expect tab.is_visible("Nothing to send to SSA today")
  expect tab.texts(css(".resting li")) == ["Lee Late Waiting 30 days, due again in 14 days"]
  expect held_back(tab) == ["Wes Withdrawn"]

  tab.close()
  wait(24h * 14)
  later = open_tab("/follow-ups")
  expect later.has_text(css(".paper"), "waiting 44 days. We sent a reminder on March 1, 2027.")
}

test "someone who turns late after the letter was copied isn't marked as reminded" {
  var books = empty_office()
  add_waiting(edit books, "Olga", ssa, 40)
  add_waiting(edit books, "Ed", ssa, 30)
  first_day = open_office("/follow-ups", books: books)
  expect numbered(first_day) == ["Olga (your reference R-40)"]
  first_day.click("Copy")
  first_day.close()

  wait(24h)
  tab = open_tab("/follow-ups")
  expect numbered(tab) == ["Olga (your reference R-40)", "Ed (your reference R-30)"]
  expect hint(tab)
    == "1 case wasn't in what you last copied or printed, and will stay in the letter."
  tab.click("Mark as sent")
  expect tab.texts(css(".resting li")) == ["Olga Waiting 41 days, due again in 14 days"]
  expect numbered(tab) == ["Ed (your reference R-30)"]
  expect tab.is_visible("Recorded 1 reminder to SSA, leaving 1 still to be sent.")
  expect hint(tab).starts_with("1 case is still to be sent. Copy or print the letter first")

  tab.click("Mark as sent")
  expect resting(tab) == ["Olga"]
  tab.click("Print")
  tab.click("Mark as sent")
  expect resting(tab) == ["Olga", "Ed"] and tab.is_visible("Recorded 1 reminder to SSA.")
}

test "those who have left the letter since it was copied aren't reminded, and Undo frees the copy" {
  var books = empty_office()
  for name in ["Ann", "Bo", "Cy"] { add_waiting(edit books, name, ssa, 40) }
  tab = open_office("/follow-ups", books: books)
  tab.click("Copy")
  go(tab, "/")
  tab.click("Record answer for Ann")
  tab.click("Save answer")
  tab.click("Bo")
  tab.click("Withdraw")
  tab.press("escape")
  go(tab, "/follow-ups")
  tab.click("Mark as sent")
  expect resting(tab) == ["Cy"] and tab.is_visible("Recorded 1 reminder to SSA.")

  tab.click("Undo the last change")
  expect resting(tab).is_empty() and numbered(tab) == ["Cy (your reference R-40)"]
  tab.click("Mark as sent")
  expect resting(tab) == ["Cy"]
  for name in ["Ann", "Bo", "Cy"] {
    tab.visit("/")
    tab.click(name)
    expect tab.texts(css(".history li")).has("Mar 1 Reminded SSA") == (name == "Cy")
  }
}

test "copying one agency's letter doesn't let another's be marked" {
  tab = open_office("/follow-ups")
  tab.click("Copy")
  turn_to(tab, 2)
  expect hint(tab).contains("Copy or print the letter first")
  tab.click("Mark as sent")
  expect tab.is_visible("Nothing was recorded. Copy or print the letter to VA first.")
  expect tab.is_disabled("Undo the last change")

  turn_to(tab, 1)
  expect hint(tab) == "You've copied or printed this letter. Mark it as sent once it has gone."
  tab.click("Mark as sent")
  expect offices(tab) == ["SSA Nothing due", "VA 1 case, 1 urgent"]
}

test "neither Undo nor Redo brings back a copy that has been replaced" {
  tab = open_office("/settings")
  tab.type("Always chase after", "4")
  tab.click("Save rules")
  go(tab, "/follow-ups")
  expect numbered(tab) == ["Lee Late (your reference R-30)", "Fay Fresh (your reference R-5)"]
  tab.click("Copy")
  tab.click("Undo the last change")
  expect hint(tab).starts_with("You've copied or printed this letter.")
  tab.click("Copy")
  tab.click("Redo")
  tab.click("Mark as sent")
  expect resting(tab) == ["Lee Late"] and numbered(tab) == ["Fay Fresh (your reference R-5)"]
}

test "restoring a backup doesn't bring back a copy that has been marked" {
  tab = open_office("/follow-ups")
  tab.click("Copy")
  tab.visit("/settings")
  tab.click("Download a backup")
  file = tab.downloads()[0]
  tab.visit("/follow-ups")
  tab.click("Mark as sent")
  tab.visit("/settings")
  restore(tab, file.body)
  tab.visit("/follow-ups")
  tab.click("Mark as sent")
  expect tab.is_visible("Nothing was recorded. Copy or print the letter to SSA first.")
}

test "a copy that's made in one tab is marked in another, and only once" {
  (first, second) = (open_office("/follow-ups?to=1"), open_tab("/follow-ups?to=1"))
  first.click("Copy")
  second.click("Mark as sent")
  expect resting(first) == ["Lee Late"]

  for tab in [first, second] { tab.close() }
  wait(24h * 14)
  later = open_tab("/follow-ups?to=1")
  later.click("Mark as sent")
  expect later.is_visible("Nothing was recorded. Copy or print the letter to SSA first.")
  expect resting(later).is_empty()
}

test "a double click marks one letter, even at the address of an agency that has gone" {
  tab = open_office("/follow-ups?to={va}")
  tab.click("Copy")
  tab.visit("/follow-ups?to=9")
  tab.click("Copy")
  tab.double_click("Mark as sent")
  expect offices(tab) == ["SSA Nothing due", "VA 1 case, 1 urgent"]
}

test "a printout from the browser's own menu is no copy, so it's neither marked nor warned of" {
  set_time_limit(120s)
  tab = open_imported()
  go(tab, "/follow-ups")
  tab.set_printing(true)
  tab.set_printing(false)
  tab.click("Mark as sent")
  expect tab.is_visible("Nothing was recorded. Copy or print the letter to SSA first.")
  withdraw(tab, "Bo")
  go(tab, "/follow-ups")
  expect warnings(tab).is_empty() and offices(tab)[0] == "SSA 1 case"
}

test "an inquiry that's removed and then restored isn't reminded, though the copy names its case" {
  set_time_limit(120s)
  tab = open_imported()
  file = download_backup(tab)
  go(tab, "/follow-ups")
  tab.click("Print")
  remove_inquiry(tab, "Bo", "SSA")
  go(tab, "/settings")
  restore(tab, file)
  go(tab, "/follow-ups")
  expect numbered_names(tab) == ["Ann", "Bo"]
  tab.click("Mark as sent")
  expect resting(tab) == ["Ann"] and numbered_names(tab) == ["Bo"]

  tab.click("Undo the last change")
  withdraw(tab, "Bo")
  go(tab, "/follow-ups")
  expect warnings(tab) == [warning("Bo", "SSA")]
}

// The rest is random use, beside a model that knows only what the caseworker saw.

// Each of the first four changes who's in a letter.
type Move =
  | next_day
  | change_limit
  | ask_again
  | withdraw
  | press_copy
  | press_print
  | mark
  | undo
  | turn_to_other_agency
  | reload

// What the caseworker last took away for an agency. No two inquiries have the same entry.
data Paper { number: Int = 0, entries: List<Text> = [], text: Text = "", is_marked: Bool = true }

// A change that Undo can take back.
type Change = setting | marking(agency: Int, paper: Int)

// Each reminder on the board, by its inquiry's entry and its day.
fn reminders(tab: BrowserTab) -> List<(Text, Int)> {
  var found = List<(Text, Int)>()
  for case in saved(tab).cases {
    for inquiry in case.inquiries {
      entry = "{case.details.name} (your reference {inquiry.reference})"
      for day in inquiry.reminders { found.push((entry, day)) }
    }
  }

  found.sorted()
}

test "a marking reminds just those who are in both the last copy and the letter, and only once" {
  set_time_limit(120s)

  // A session takes seconds, so there are a few long ones. In the last four, letters have lists.
  seed = each(0..12)
  var rng = random.new(seed)
  moves = List.filled_by(60, _ => Move.all[rng.below(Move.all.size)])
  var books = empty_office()
  for waited in [40, 35, 30, 29] {
    add_waiting(edit books, "SSA {waited}", ssa, waited)
    add_waiting(edit books, "VA {waited}", va, waited)
  }

  for listed in empty_office().agencies {
    books.revise_agency(Agency { ..listed, lists_others: seed >= 8 })
  }

  tab = open_office("/follow-ups", books: books)
  var agency = ssa, days_on = 0, papers = [Paper {}, Paper {}, Paper {}], changes = List<Change>()
  for number, move in [Move.press_copy] + moves + [Move.mark] {
    shown = numbered(tab)

    // A copy that names the one who withdraws is warned of, wherever it names them.
    is_warned = saved(tab).cases.any(case => case.permission is none)
      and not papers[ssa].is_marked
      and papers[ssa].text.contains("SSA 35")
    expect (tab.count(css(".draft .alert")) == 1) == (is_warned and agency == ssa)

    // Its agency's button says so, whichever letter is up, and the warning can always be cleared.
    expect offices(tab).filter(it => it.contains("Don't send"))
      == if is_warned { ["SSA Don't send the copy"] } else { [] }
    expect tab.is_visible("Discard that copy") == (is_warned and agency == ssa)

    match move {
      :next_day => {
        wait(24h)
        days_on += 1
      }
      :change_limit => {
        go(tab, "/settings")
        tab.type("Always chase after", if saved(tab).policy.limit_days == 90 { "20" } else { "90" })
        tab.click("Save rules")
        go(tab, "/follow-ups")
        turn_to(tab, agency)
        changes.push(:setting)
      }
      :ask_again | :withdraw => {
        // Another tab does this. The new inquiry has the old one's date, so that only it differs.
        var other = saved(tab)
        if move == :ask_again {
          record(edit other, "SSA 40", :answer(ssa, today, ""))
          record(edit other, "SSA 40", :ask(ssa, today - 40, "Again {number}"))
        } else {
          record(edit other, "SSA 35", :withdraw_permission)
          other.sender.name = "Changed {number}"
        }

        save_in_another_tab(tab, other)
        changes.clear()
      }
      :press_copy | :press_print => {
        if shown.is_empty() { continue }
        tab.click(if move == :press_copy { "Copy" } else { "Print" })
        papers[agency] = Paper {
          number,
          entries: shown,
          text: tab.texts(css(".paper"))[0],
          is_marked: false,
        }
      }
      :mark => {
        if shown.is_empty() { continue }
        paper = copy papers[agency]
        sent = shown.filter(entry => paper.entries.has(entry) and not paper.is_marked)
        expected = (reminders(tab) + sent.map(entry => (entry, today + days_on))).sorted()
        tab.click("Mark as sent")
        expect reminders(tab) == expected
        expect numbered(tab) == shown.filter(entry => not sent.has(entry))
        if not paper.is_marked { changes.push(:marking(agency, paper.number)) }
        papers[agency].is_marked = true
      }
      :undo => {
        expect tab.is_disabled("Undo the last change") == changes.is_empty()
        undone = changes.pop() else continue
        tab.click("Undo the last change")
        if undone is :marking(to, paper) and papers[to].number == paper {
          papers[to].is_marked = false
        }
      }
      :turn_to_other_agency => {
        agency = if agency == ssa { va } else { ssa }
        turn_to(tab, agency)
      }
      :reload => {
        tab.reload()
        changes.clear()
      }
    }
  }
}
