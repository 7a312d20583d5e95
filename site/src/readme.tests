// README.md's example, which has to run as it's shown on any day.
import test_tabs { css, open_tab, wait }
import ./views/driver { choose_spreadsheet, column, go, held_back, numbered, offices, resting }

with test_tabs

const rows = """
  Name,Matter,Opened,Covers,Signed,Agency,Sent,Reference,Answered
  Ann Ito,Back pay,1/6/2025,SSA,1/6/2025,SSA,1/20/2025,A-1,
  Bo Park,Lost card,1/6/2025,,,SSA,1/27/2025,B-2,
  Cy Diaz,Pension,1/6/2025,VA,1/6/2025,VA,1/22/2025,C-3,2/5/2025
  """

fn letter(date: Str, waited: Str) -> Text {
  """
    {date}
    Congressional Liaison
    Social Security Administration

    Re: Follow-up on 1 unanswered inquiry

    Dear Congressional Liaison,

    Our office is still waiting for an answer to the inquiry below. The constituent has given us permission to discuss their case with you.

    1. Ann Ito (your reference A-1)
       Back pay
       Sent January 20, 2025, and waiting {waited} days.

    Please tell us where this case stands, and when we can expect a decision. Thank you for your help.

    Sincerely,
    Constituent Services
    """
}

test "the README's rows raise Ann's card, and give a letter to copy and mark" {
  set_time_limit(120s)
  (days_on, date, waited) = each((0, "March 1, 2027", "770"), (1000, "November 25, 2029", "1,770"))

  // A wait before any tab has been opened moves the browser's clock twice as far.
  open_tab("/nowhere").close()
  wait(24h * days_on)
  tab = open_tab("/settings")
  choose_spreadsheet(tab, rows)
  expect tab.is_visible("It adds 3 cases, 2 waiting inquiries and 1 answer.")
  expect tab.texts(css("dialog li")) == ["Bo Park: SSA"]
  tab.click("Import")

  go(tab, "/")
  expect column(tab, "sent") == ["Ann Ito", "Bo Park"] and column(tab, "answered") == ["Cy Diaz"]
  expect tab.texts(css(".is-late h3")) == ["Ann Ito", "Bo Park"]
  expect tab.texts(css(".waited"))[0] == "SSA · {waited} days"
  expect tab.texts(css(".remark")) == ["No permission to contact SSA"]

  go(tab, "/follow-ups")
  expect offices(tab)[0] == "SSA 1 case" and held_back(tab) == ["Bo Park"]
  tab.click("Copy")
  expect tab.copied() == letter(date, waited)
  tab.click("Mark as sent")
  expect tab.is_visible("Recorded 1 reminder to SSA.") and numbered(tab).is_empty()
  expect resting(tab) == ["Ann Ito"]
  expect tab.texts(css(".resting li")) == ["Ann Ito Waiting {waited} days, due again in 14 days"]
}
