// The saved board: when the browser is full, when an older version wrote it, and when it can't be
// read.
import test_tabs { css, role }
import ./driver { column, list_box, open_case, restore, saved_text, set_saved_text }
import ./fixture { open_office, today }

with test_tabs

test "a browser that's full says that it couldn't save" {
  tab = open_office("/")
  tab.set_storage_full(true)
  open_case(tab, "Nia New")
  expect tab.screen().contains("Your changes couldn't be saved on this device.")
  expect column(tab, "intake") == ["Ivy Intake", "Nia New"]
}

// A board as the first version wrote it. SSA has answered in 10 to 24 days, and has inquiries that
// have waited 5, 30 and 40. OPM has no answers.
fn first_version_board() -> Text {
  answered = List.filled_by(8, at => `"sent":20818,"answer":{"day":` + "{20_828 + 2 * at}}")
  waiting = [5, 30, 40].map(waited => `"sent":` + "{today - waited}")
  case = `{"id":ID,"details":{"name":"Case ID","matter":"","opened":20808,"contact":"","notes":""},`
    + `"permission":{"agencies":[1],"signed":20808},`
    + `"inquiries":[{"agency":1,"reference":"","reminders":[],DATES}],"updates":[]}`
  var all = List<Text>()
  for at, dates in answered + waiting {
    all.push(case.replace("ID", "{at + 1}").replace("DATES", dates))
  }

  `{"agencies":[{"id":1,"name":"Social Security","short_name":"SSA","liaison":""},`
    + `{"id":2,"name":"Personnel","short_name":"OPM","liaison":""}],"cases":[`
    + all.join(",")
    + `],"policy":{"fallback_days":120,"hardship_days":14,"rest_days":14,"update_days":30},`
    + `"sender":{"name":"","office":""},"next_agency_id":3,"next_case_id":12,"last_sample_id":0}`
}

test "a backup or a board from before the office had a limit opens with 90 days" {
  tab = open_office("/settings")
  if each("backup", "board") == "backup" {
    restore(tab, `{"when_to_chase":` + first_version_board() + "}")
  } else {
    set_saved_text(tab, first_version_board())
    tab.reload()
  }

  expect tab.value("Always chase after") == "90" and tab.value("Chase a new agency after") == "120"
  tab.visit("/agencies")
  expect tab.texts(css("tbody tr > :last-child")) == ["24 days", "90 days"]
  expect tab.has_text(css(".basis"), "an estimated 80%")
  tab.click(role(:tab, "OPM"))
  expect tab.has_text(css(".basis"), "your office's limit")
}

test "a backup or a board from before letters had a list opens with each box unticked" {
  tab = open_office("/settings")
  if each("backup", "board") == "backup" {
    restore(tab, `{"when_to_chase":` + first_version_board() + "}")
  } else {
    set_saved_text(tab, first_version_board())
  }

  tab.visit("/agencies")
  for short_name in ["SSA", "OPM"] {
    tab.click(role(:tab, short_name))
    tab.click("Edit agency")
    expect not tab.is_checked(list_box)
    tab.click("Cancel")
  }
}

test "a board that can't be read says so, and can be downloaded as it was" {
  tab = open_office("/")
  set_saved_text(tab, `{"cases":[{"id"`)
  tab.reload()
  tab.click("Download what was saved")
  expect tab.downloads()[0].text() == `{"cases":[{"id"`
}

test "copying one of the sample's letters doesn't save over a board that can't be read" {
  tab = open_office("/follow-ups")
  set_saved_text(tab, `{"cases":[{"id"`)
  tab.reload()
  tab.click("Copy")
  expect tab.copied() is not none and saved_text(tab) == `{"cases":[{"id"`
}

test "a board that couldn't be read can still be downloaded after a case has been opened" {
  tab = open_office("/")
  set_saved_text(tab, `{"cases":[{"id"`)
  tab.reload()
  open_case(tab, "Nia New", clears_sample: true)
  expect tab.stored(:unsent, "casework.unread") == `{"cases":[{"id"`
  tab.visit("/settings")
  tab.click("Download the unreadable board")
  expect tab.downloads()[0].text() == `{"cases":[{"id"`
}

test "an unreadable board stays within reach through whatever is saved after it" {
  set_time_limit(120s)
  tab = open_office("/settings")
  expect not tab.is_visible("Download the unreadable board")

  // The second is sound JSON, but breaks the rule about ids.
  damaged = each("\{", first_version_board().replace(`"next_case_id":12`, `"next_case_id":1`))
  set_saved_text(tab, damaged)
  tab.reload()
  if each("change", "restore") == "change" {
    open_case(tab, "Nia New", clears_sample: true)
  } else {
    restore(tab, `{"when_to_chase":` + first_version_board() + "}")
  }

  tab.click("Undo the last change")
  tab.click("Download the unreadable board")
  expect tab.downloads()[0].text() == damaged
}
