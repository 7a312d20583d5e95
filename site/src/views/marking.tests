// "Mark as sent" under random use, beside a model that knows only what the caseworker saw.
import json
import random
import test_tabs { BrowserTab, css, wait }
import ../rules/office { Agency, Office }
import ./driver { go, numbered, offices, save_in_another_tab, saved, turn_to }
import ./fixture { add_waiting, empty_office, open_office, record, ssa, today, va }

with test_tabs

// Each of the first four changes who's in a letter.
type Move =
  | next_day
  | change_limit
  | ask_again
  | withdraw
  | press_copy
  | press_print
  | mark
  | undo
  | turn_to_other_agency
  | reload

// What the caseworker last took away for an agency. No two inquiries have the same entry.
data Paper { number: Int = 0, entries: List<Text> = [], text: Text = "", is_marked: Bool = true }

// A change that Undo can take back.
type Change = setting | marking(agency: Int, paper: Int)

// Each reminder on the board, by its inquiry's entry and its day.
fn reminders(tab: BrowserTab) -> List<(Text, Int)> {
  var found = List<(Text, Int)>()
  for case in saved(tab).cases {
    for inquiry in case.inquiries {
      entry = "{case.details.name} (your reference {inquiry.reference})"
      for day in inquiry.reminders { found.push((entry, day)) }
    }
  }

  found.sorted()
}

test "a marking reminds just those who are in both the last copy and the letter, and only once" {
  set_time_limit(120s)

  // A session takes seconds, so there are a few long ones. In the last four, letters have lists.
  seed = each(0..12)
  var rng = random.new(seed)
  moves = List.filled_by(60, _ => Move.all[rng.below(Move.all.size)])
  var books = empty_office()
  for waited in [40, 35, 30, 29] {
    add_waiting(edit books, "SSA {waited}", ssa, waited)
    add_waiting(edit books, "VA {waited}", va, waited)
  }

  for listed in empty_office().agencies {
    books.revise_agency(Agency { ..listed, lists_others: seed >= 8 })
  }

  tab = open_office("/follow-ups", books: books)
  var agency = ssa, days_on = 0, papers = [Paper {}, Paper {}, Paper {}], changes = List<Change>()
  for number, move in [Move.press_copy] + moves + [Move.mark] {
    shown = numbered(tab)

    // A copy that names the one who withdraws is warned of, wherever it names them.
    is_warned = saved(tab).cases.any(case => case.permission is none)
      and not papers[ssa].is_marked
      and papers[ssa].text.contains("SSA 35")
    expect (tab.count(css(".draft .alert")) == 1) == (is_warned and agency == ssa)

    // Its agency's button says so, whichever letter is up, and the warning can always be cleared.
    expect offices(tab).filter(it => it.contains("Don't send"))
      == if is_warned { ["SSA Don't send the copy"] } else { [] }
    expect tab.is_visible("Discard that copy") == (is_warned and agency == ssa)

    match move {
      :next_day => {
        wait(24h)
        days_on += 1
      }
      :change_limit => {
        go(tab, "/settings")
        tab.type("Always chase after", if saved(tab).policy.limit_days == 90 { "20" } else { "90" })
        tab.click("Save rules")
        go(tab, "/follow-ups")
        turn_to(tab, agency)
        changes.push(:setting)
      }
      :ask_again | :withdraw => {
        // Another tab does this. The new inquiry has the old one's date, so that only it differs.
        var other = saved(tab)
        if move == :ask_again {
          record(edit other, "SSA 40", :answer(ssa, today, ""))
          record(edit other, "SSA 40", :ask(ssa, today - 40, "Again {number}"))
        } else {
          record(edit other, "SSA 35", :withdraw_permission)
          other.sender.name = "Changed {number}"
        }

        save_in_another_tab(tab, other)
        changes.clear()
      }
      :press_copy | :press_print => {
        if shown.is_empty() { continue }
        tab.click(if move == :press_copy { "Copy" } else { "Print" })
        papers[agency] = Paper {
          number,
          entries: shown,
          text: tab.texts(css(".paper"))[0],
          is_marked: false,
        }
      }
      :mark => {
        if shown.is_empty() { continue }
        paper = copy papers[agency]
        sent = shown.filter(entry => paper.entries.has(entry) and not paper.is_marked)
        expected = (reminders(tab) + sent.map(entry => (entry, today + days_on))).sorted()
        tab.click("Mark as sent")
        expect reminders(tab) == expected
        expect numbered(tab) == shown.filter(entry => not sent.has(entry))
        if not paper.is_marked { changes.push(:marking(agency, paper.number)) }
        papers[agency].is_marked = true
      }
      :undo => {
        expect tab.is_disabled("Undo the last change") == changes.is_empty()
        undone = changes.pop() else continue
        tab.click("Undo the last change")
        if undone is :marking(to, paper) and papers[to].number == paper {
          papers[to].is_marked = false
        }
      }
      :turn_to_other_agency => {
        agency = if agency == ssa { va } else { ssa }
        turn_to(tab, agency)
      }
      :reload => {
        tab.reload()
        changes.clear()
      }
    }
  }
}
