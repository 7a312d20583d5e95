import ./cases { Step }
import ./helpers { add, asked, listing_office, new_office, pensions, tax, today }
import ./office { Office }
import ./pace { Outlook }
import ./permission { Permission }

fn tax_letter(books: Office) -> Text {
  letter = letters.draft(books, tax, Outlook(books, today))
  of(letter, books.agencies[1], books.sender, today).text()
}

test "a letter in full" {
  var books = new_office()
  books.sender = Sender { name: "Jo March", office: "Office of Senator Vale" }
  ada = add(edit books, "Ada", [:ask(tax, today - 45, "T-1"), :ask(pensions, today - 50, "P-9")])
  books.apply(ada, :remind(tax), today - 20)
  add(edit books, "Bo", [asked(tax, 1)], hardship: today + 3)
  expect tax_letter(books) == """
    September 27, 1992
    Congressional Liaison
    Tax Office

    Re: Follow-up on 2 unanswered inquiries

    Dear Congressional Liaison,

    Our office is still waiting for an answer to the inquiries below. Each constituent has given us permission to discuss their case with you.

    1. Bo
       Bo's matter
       Sent September 26, 1992, and waiting 1 day.
       Urgent: the hardship date is September 30, 1992 (Eviction).

    2. Ada (your reference T-1)
       Ada's matter
       Sent August 13, 1992, and waiting 45 days. We sent a reminder on September 7, 1992.

    Please tell us where each case stands, and when we can expect a decision. Please expedite what is marked urgent. Thank you for your help.

    Sincerely,
    Jo March
    Office of Senator Vale
    """
}

test "the box adds just the list to a letter, with one line for each inquiry" {
  var unticked = new_office(), ticked = listing_office()
  add(edit unticked, "Ada", [asked(tax, 45)])
  add(edit ticked, "Ada", [asked(tax, 45)])
  expect tax_letter(ticked) == tax_letter(unticked)

  for (name, reference) in [("Bo", " "), ("Cy\nSmith", "T-1\nT-2")] {
    add(edit unticked, name, [:ask(tax, today - 5, reference)], hardship: today + 60)
    add(edit ticked, name, [:ask(tax, today - 5, reference)], hardship: today + 60)
  }

  expect tax_letter(unticked).ends_with("Sincerely,\nConstituent Services")
  expect tax_letter(ticked) == """
    {tax_letter(unticked)}

    These inquiries are also waiting with you. Please tell us if you have no record of one.

    Bo, sent September 22, 1992
    Cy Smith (your reference T-1 T-2), sent September 22, 1992
    """
}

type Change = permit_tax | permit_pensions | permit_expired | withdraw | answer | close | reopen

test "whatever is done to a case, its name is in the text just when it's allowed and unanswered" (
  changes: List<Change>,
) {
  // Zelda is numbered if she's late, and otherwise is in the list.
  (start, waited) = each((new_office(), 50), (listing_office(), 50), (listing_office(), 5))
  var books = start, is_allowed = true, is_answered = false, is_open = true
  id = add(edit books, "Zelda", [asked(tax, waited)])
  for change in changes {
    step: Step = match change {
      :permit_tax => :permit(Permission { agencies: [tax], signed: today })
      :permit_pensions => :permit(Permission { agencies: [pensions], signed: today })
      :permit_expired => :permit(Permission { agencies: [tax], signed: 0, last_day: today - 1 })
      :withdraw => :withdraw_permission
      :answer => :answer(tax, today, "")
      :close => :close(today, "")
      :reopen => :reopen
    }

    books.apply(id, step, today) catch _ { continue }
    match change {
      :answer => is_answered = true
      :close | :reopen => is_open = change == :reopen
      else => is_allowed = change == :permit_tax
    }

    expect tax_letter(books).contains("Zelda") == (is_allowed and is_open and not is_answered)
  }
}

test "a letter counts the reminders, and says when a hardship date has gone by" {
  var books = new_office()
  ada = add(edit books, "Ada", [asked(tax, 45)], hardship: today - 1)
  for days_ago in [20, 5] { books.apply(ada, :remind(tax), today - days_ago) }
  expect tax_letter(books)
    .contains("waiting 45 days. We have sent 2 reminders, the latest on September 22, 1992.")
  expect tax_letter(books).contains("the hardship date was September 26, 1992")
}

test "a hardship date that's today hasn't gone by, and the latest reminder is found in any order" {
  var books = new_office()
  ada = add(edit books, "Ada", [asked(tax, 45)], hardship: today)
  for days_ago in [5, 20] { books.apply(ada, :remind(tax), today - days_ago) }
  expect tax_letter(books).contains("the hardship date is September 27, 1992")
  expect tax_letter(books).contains("2 reminders, the latest on September 22, 1992.")
}
