# When to Chase Agencies

A casework board for a legislator's office. It learns how long each agency takes to answer, raises
the cases that are unusually late or near a hardship date, and gathers them into one follow-up for
each agency. It runs in the browser, has no server, and sends nothing anywhere.

It's written in Stet, whose pages are experimental. It has been tried only in Chromium.

    stet run --watch    # serves it at http://127.0.0.1:8080
    stet test           # runs the tests
    stet prove          # proves the claims
    stet release        # writes the site to site/dist

Serve site/dist at the top of a site, from a host that answers unknown paths with index.html.

## Using it

A first visit shows an invented office. Try things on it, then press **Start my own board**.

- **Board.** Drag a card, or press its arrow, to record its permission, inquiry, answer or closing.
  Press the card itself for its history, and to correct it. Dates can be in the past, so entering a
  few old cases teaches the board at once.
- **Follow-ups.** Copy or print each agency's letter, send it, and mark it as sent. Late cases that
  have no permission are listed beside the letter, and aren't copied or printed.
- **Updates.** See who's owed a word from you, with a draft of it.
- **Agencies.** See each agency's reply times, beside what its answers alone would have suggested.
  An agency's form can have its letter list your other waiting inquiries.
- **Settings.** Set the signature and the office's rules, import a spreadsheet, and download or
  restore a backup. Cases are kept, unencrypted, in this browser alone. It has room for several
  thousand.

## Importing a spreadsheet

Settings and an empty board offer **Import a spreadsheet**, and a blank one to download. It's CSV in
UTF-8. Row 1 has these headings, in any order, and only the first three are required.

| About the | Headings |
|-|-|
| Case | Name, Matter, Opened, Contact, Notes, Hardship date, Hardship reason, Last update, Closed, Outcome |
| Permission | Covers, Signed, Last day |
| Inquiry | Agency, Sent, Reference, Reminded, Answered, Answer |

Dates are 2027-03-01 or 3/1/2027, month first, with all four digits of the year. Covers and Reminded
are lists, with semicolons. An agency goes by either of its names. Matching headings, agencies and
cases ignores capitals. Other columns, blank rows and outer spaces are ignored, and so is a row that
fills only other columns.

A row has one inquiry or none. Rows with the same Name, Matter and Opened are one case, spelled as
in the first. Its other case and permission cells can be on any of them.

A preview counts the cases, waiting inquiries and answers to be added. It names skipped cases,
ignored columns, and new open cases that wait on an agency which they don't cover today. It says if
the sample will go, and follows what another tab does while it's open.

These are faults. Each is listed with its column, its reason, and its row as a spreadsheet numbers
it.

- A required heading or cell that's missing, or a known heading twice.
- An unreadable date, or an agency that the board doesn't list. So is a name that two agencies go
  by, one as its full name and one as its short name. For a date such as 5/24/26, the reason says
  that the year needs four digits.
- Covers without Signed, Agency without Sent, or the reverse. Last day without Signed, Hardship
  reason without its date, Outcome without Closed, Answer without Answered, or any inquiry cell
  without Sent. The cell that's filled is at fault.
- Any date before 1990. A date after today, except Hardship date and Last day.
- Last day before Signed. A reminder or answer before Sent. Closed before Opened, or before any date
  of the case's inquiries.
- Rows of one case that fill a case or permission cell differently, repeat an Agency and Sent, or
  leave two inquiries to one agency unanswered. The later row is at fault. The same date or the same
  agencies may be written in another way, but other text has to match, capitals and all.

## The rules

1. **A case is in an agency's letter only if its permission covers that agency today.** One that's
   withdrawn, narrowed or past its last day takes the case out. Its card stays raised. If the date
   has changed since a letter was drawn, Copy and Print only redraw it, and ask for another press.
   If a copy that's yet to be marked names someone who's no longer covered, the page says not to
   send it, and that agency's button says "Don't send the copy". **A copy remembers everyone who was
   on the paper until it's marked, discarded or replaced,** whatever becomes of their inquiries, and
   its agency can't be removed meanwhile. The warning gives their present names. The exceptions are
   a case that a restore can't match (rule 18), and one that's deleted, which is warned of only in
   the question before the deletion. All of this goes for the letter's list (rule 24), as it does
   for its numbered cases.
2. **An unanswered inquiry counts as waiting at least that long, and never as answered.** The
   estimate is Kaplan-Meier's. If a case is closed unanswered, its count stops on that day.
3. **A reminder doesn't reset the days waited.** Nor does a second inquiry, which is refused while
   the first is waiting on the same agency.
4. An open case is raised if it's late, or from 14 days before its hardship date. It stays raised
   after that date, until the date is cleared or the case is closed.
5. A letter numbers the agency's waiting inquiries that are late or near a hardship date. After a
   reminder, one isn't numbered for 14 days, or 3 if a hardship date is near.
6. A constituent is owed an update for an answer or a closing that they haven't been told of, and
   after 30 days of silence on an open case.
7. A case may wait on several agencies, and is answered once all of them have answered.
8. An inquiry is late once it has waited longer than its agency's line. That's the day by which an
   estimated 80% of the agency's inquiries are answered. Until it has sent 5 answers, it's 30 days.
   If so many are unanswered that the estimate never reaches 80%, it's 30 days or the agency's
   slowest answer, whichever is longer.
9. **An open case whose inquiry has waited longer than the office's limit is always raised.** The
   limit, "Always chase after", is 90 days, and shortens any line that's longer. It doesn't change
   the estimate or its curve.
10. Reply times don't fade. An answer from years ago counts as much as last week's.
11. A letter may give the name, the matter, that agency's reference, the dates of the inquiry and
    its reminders, and a hardship that's near, with its reason. A permission covers all of those for
    each agency that it names.
12. **Marking a letter as sent never records a reminder for an inquiry that wasn't in the copy.**
    The copy is the letter as it was when Copy or Print was last pressed for that agency, even if
    the browser then didn't copy or print it. Printing from the browser's own menu doesn't count.
    Marking records a reminder, dated today, for each inquiry that was numbered in the copy and is
    still numbered in the letter. The others stay in the letter.
13. A copy is marked once. After Undo it can be marked again, unless there's a newer one. The
    warning's "Discard that copy" forgets it, and records no reminder. Undo treats that as a marking.
14. Undo, Redo and restoring a backup never take back a Copy or Print, or bring back an older one.
    The latest stands, for each case that's the same, and each of its inquiries that has the same
    agency and date. Where several cases are alike (rule 18), a copy that named one names them all
    after a restore, but an inquiry stays in it only under the same hidden number and reference.
15. A form isn't saved if another tab has changed its case or agency since it was opened, other than
    by a reminder or a copy. It says so, and keeps what was typed until it's closed.
16. The last 30 changes can be undone, and all of those redone until another change is made. A
    reload, or a save in another tab, forgets them.
17. **For a case that's on the board, a restore never lets you write to an agency that you couldn't
    before, today or later, unless you tick that case's box.** Its question lists each case for
    which the backup would, with those agencies. One that's left unticked keeps what both
    permissions allow: the agencies on both, from the later signing to the earlier last day. If no
    agency is on both, it has no permission on file. One Undo takes back the whole restore.
18. A case on the board and one in the backup are the same if they have the same name, matter and
    opening date, ignoring capitals. So are two with the same name and the same hidden number, as
    after a matter is corrected, unless those three pair either one off with just one other case.
    Cases get their numbers in the order in which they come onto a board. **Where several are alike
    in all three, each counts as the same as all of the others.** So each of the backup's is listed
    unless all of the board's allow what it does, and left unticked it keeps what all allow. **A
    case that has been deleted or renamed since comes back as the backup has it,** permission and
    all, but a change of capitals isn't a renaming.
    An agency is on both if its full name or its short name is the same. If both have been changed
    since, it counts as another agency, so the cases that it covers are listed.
19. **No case is opened on a board that has sample cases.** Asking for a new case first offers to
    clear the sample. A sample case's name can't be changed, though all else can be tried on it. A
    board or a backup that already has both kinds opens as it is, and clearing its sample keeps the
    real cases.
20. **An import never changes a case of yours that's on the board, and importing a file again at
    once adds nothing.** A case is skipped whole if the board already has one with that Name and
    Opened. Importing clears any sample cases, and they cause no skips. With nothing to add, nothing
    changes. One Undo takes back the whole import.
21. **An imported case is covered for exactly the agencies and days that its Covers, Signed and Last
    day give.** An inquiry or a reminder that those don't cover comes in anyway, as history, and
    counts like any other. The forms still refuse those.
22. **Every inquiry that isn't skipped comes in once, with its own dates, or nothing does.** Without
    an Answered date, it's unanswered. Nothing is imported if there's any fault, even in a skipped
    case, if the file isn't such a CSV, or if the browser has no room for the result.
23. An imported answer has been passed on if Last update is that day or later. A case that comes in
    closed is owed no update, so all of its answers count as passed on.
24. If an agency's box "List our other waiting inquiries in its letter" is ticked, its letter goes
    on after the signature. It lists the open cases' inquiries that are waiting on that agency and
    aren't numbered, **apart from those whose permission doesn't cover it today** (rule 1). Each has
    one line, with the name, any reference and the date sent. The oldest is first, and ties go by
    the order in which the cases came onto the board. With none to list, or with the box unticked,
    the letter ends with the signature. The box starts unticked, also in older boards and backups.
25. **The list chases nobody.** Marking records no reminder for an inquiry that was only in the
    copy's list, even if it's numbered by then. The subject and the page's counts go by the numbered
    cases alone, and with none of those there's nothing to send.
26. In a permission, an agency whose name is just what you typed, ignoring capitals, is offered
    first, and Enter chooses it. A short name goes ahead of a full one. If it's already chosen, no
    agency is offered that only has those letters inside its name.
27. A case can't be closed before it was opened, whether you set the closing or move the opening. If
    an older board has one that was, its other details can still be edited.

Days are calendar days, by the device's clock. A reminder or an update that's dated after today, as
by a clock that ran ahead, counts for nothing until that day. Settings can change each period of 14,
30 or 90 days, to any from 1 to 365.

## Limits

- A restore can't protect a case that has been deleted or renamed since the backup (rule 18).
- Restoring a backup that doesn't list an agency drops that agency's copy. If the backup has another
  agency under its hidden number, which the board doesn't list, the copy passes to that one, since
  it may be the same agency under new names.
- An inquiry that's removed and then restored is no longer in its copy, so marking doesn't remind
  it. The warning still names its case.
- An import knows a case only by its Name and Opened. One that you've deleted, renamed or redated
  comes in again, with the permission that the file gives it (rule 20).
- An older board or backup may have a date before 1990. A form that shows such a date can't be saved
  until it's corrected.
- An inquiry that's kept out of a letter's list for want of permission is shown under "Held back"
  only once it's late or near a hardship date (rule 24).
- One that was only in a copy's list, and is now numbered, counts among those that weren't "in what
  you last copied or printed" (rule 25).
- A sample card that was renamed before rule 19 is still a sample, and is cleared with the rest.
- A backup isn't refused for an impossible date. An inquiry that's sent in the future waits 0 days
  until then, and an answer from before its inquiry took 0 days. Either can be removed and entered
  again.
- Escape closes a form without asking. Reopening a case drops its outcome, which Undo brings back.
- Two tabs that save within about 50 milliseconds of each other can lose a change.

## What's proved

The claims in site/src/rules hold for every board and date that the rules are given, if the call
returns. That the page gives them the right ones, and draws and saves their answers, is only tested.

**Cases** (cases.stet, office.stet, updates.stet)

A step is something that you record in a case, such as a permission, an answer or its closing. A
correction edits an inquiry's reference, takes back its answer, or removes it.

- Each step or correction is accepted exactly when it's allowed. It's then recorded in full in that
  case, and nothing else on the board changes. One that's refused changes nothing.
- Withdrawing a permission always works, and leaves no agency covered. The only other step that
  changes a permission is recording one. Undo and a restore can still bring an old one back.
- A step records an inquiry or a reminder only if the permission covers the agency on its date. An
  import isn't a step, and brings them in whether or not they were covered.
- A reminder changes no wait, whether it's recorded by itself or by marking a letter. No step
  changes when an inquiry was sent, and only recording an answer makes one answered. A case never
  has two inquiries waiting on one agency. The caseworker can still remove an inquiry as a mistake,
  delete its case, undo, or restore a backup.
- No case is opened on a board that has samples, and no change gives a sample another name. Undo and
  a restore can bring back a board that had both kinds. Clearing the sample removes exactly the
  samples.
- No step puts a closing before its opening, unless both dates were so already.
- A case's stage follows from its record, as in rule 7.
- An update is owed exactly when rule 6 says, with a true reason and date. A new answer or closing
  makes one owed, and marking it as told settles it.

**Lateness** (office.stet, curve.stet, pace.stet, attention.stet)

- An agency's waits are exactly those of its own inquiries, each with the days that rule 2 gives it.
- Each point of the curve is the Kaplan-Meier estimate, in billionths and rounded down at each
  answer. There's a point for each answer, and for nothing else.
- Each listed agency's line is where rules 8 and 9 put it, by that estimate. Once it has sent 5
  answers, its usual time is the first day by which half are answered. One more unanswered inquiry
  never makes the estimate faster on any day, or makes the line earlier.
- A case is late or near a hardship date exactly when rules 4 and 8 say, and raised cases are sorted
  ahead of the rest. An open case that has waited past the limit is raised, whatever any agency has
  answered.

**Letters** (letters.stet, office.stet)

- A letter numbers exactly the open cases that rules 1 and 5 call for, once each, with hardships
  first and then the oldest. So one that's past the limit is in it, if it's covered and wasn't
  reminded lately. Every other inquiry that's late or urgent is shown beside the letter, with its
  days since the first sending.
- An entry has its own case's name and matter, and that inquiry's reference, reminders and days
  since the first sending. It has the hardship only if that's near.
- With the box ticked, a letter's list has exactly the open, covered cases that are waiting on that
  agency and aren't numbered, once each, in rule 24's order. Each has its own name, and its
  unanswered inquiry's reference and date. With the box unticked, the list is empty. That an empty
  list adds no words to the letter is only tested, as is that the list alone is nothing to send.

**Copies** (letters.stet, office.stet)

- Copying a letter remembers exactly its waiting inquiries, and which of them were only in its list.
  It records no reminder. No step adds an inquiry to a copy.
- No step or correction takes a case out of a copy, or puts one in, even if it removes the inquiry.
- The warning not to send a copy names exactly those who are remembered in it, numbered or in its
  list, and aren't covered today.
- Discarding a copy forgets it, and changes nothing else.
- Marking a letter records no reminder for an inquiry that isn't numbered in that agency's copy. One
  that is gets today's reminder exactly if rules 1 and 5 still number it. Marking succeeds just when
  there's a copy, uses it up, and changes nothing else.
- After Undo, Redo or a restore, the latest copy names just the cases that are the same as those
  that it named, whatever their inquiries, and each inquiry has the place that the same one had.
  Undoing a marking or a discarding brings that copy back, unless there's a newer one (rule 13).
  Telling that two inquiries or two agencies are the same is only tested, as is that Undo and Redo
  know which changes were restores.

**Undo and backups** (office.stet, matching.stet, permission.stet, backup.stet)

A matching case is one that's the same by rule 18. A restore finds exactly those, in any order.

- Going back to an earlier board gives exactly that board, apart from its copies. That Undo and Redo
  pick the right board is only tested.
- Unless you tick a case, a restore covers it for no agency, today or later, that any matching case
  on the board didn't cover on that day. Telling by their names that two agencies are the same is
  only tested.
- The question before a restore lists exactly the matching cases that would gain such an agency,
  with those agencies. One that's left unticked is then covered exactly when all of their permissions
  covered it. That it has no permission on file if no agency is on both is only tested. All else is
  exactly the backup's, apart from its copies.
- If a board lists every agency that its cases name, it still does after any change, and its backup
  reads back the same. That assumes that the browser parses JSON rightly.

**Imports** (importing.stet, caseload.stet, office.stet)

These start from a spreadsheet's rows as they were read. Reading its text into rows, dates and
agencies is only tested, as is which files are refused for a fault, though a cell that has a date
before 1990 is proved to have one.

- An import leaves each of your own cases as it was, and no sample beside them. One that's refused
  changes nothing.
- A row is skipped exactly if one of your own cases has its Name and Opened. Each other row is of
  just one new case, and each new case has a row. Afterward all of the rows would be skipped, so
  importing them again is refused.
- A new case is covered for exactly the agencies and days that its own rows give.
- It has one inquiry for each of its rows that has an Agency or a Sent, and no others. That has the
  row's agency, sending, reminders and answer's date, and is answered just if Answered is filled.

**The whole page** (app.stet), assuming that Stet's runtime behaves as its model says

- Its code uses the network only to load its logo.
- Deleting a case, clearing the sample, restoring a backup and importing each come after a yes,
  though Undo and Redo never ask. A restore uses the ticks from its question, and an import the
  spreadsheet that was previewed. Each question's words, buttons and boxes are only tested.
- Before a step, a correction or a deletion, and before an agency is edited or removed, the page
  checks that the record is as you saw it (rule 15). The check passes exactly when it's unchanged,
  reminders and copies aside. That each form checks the right record is only tested.
- Only the rules for letters make or mark a copy, and only the sample marks cases as samples.

## What's checked as it runs

- A saved board or a backup is refused if two cases or two agencies share an id, or a case has two
  inquiries waiting on one agency. A backup is also refused if it names an agency that it doesn't
  list. Neither is checked for dates that can't be true.
- A saved board that can't be read is set aside at the next save, and Settings offers it as a
  download from then on.
- Some sums and indexes keep a guard. One that failed would stop that action, or blank that view.

## What's only tested

- That the estimate in the claims really is Kaplan-Meier's. It's compared with a published curve,
  and with a second way of working it out.
- The words of the letters and updates, the default periods, and the order among raised cards.
- That the forms record what was typed, and that each form, change, copy and printout uses today's
  date, even just after midnight.
- That Copy and Print remember the letter that's on the screen. Random sessions on the page are
  compared with a model of what was copied. Others, on the rules alone, mix corrections, renamings,
  restores, Undo and Redo, and compare the warning with who was on the paper.
- The order in which a permission's form offers the agencies (rule 26).
- An import's preview, its list of faults, the cells that aren't named above, rule 23, and that the
  board stays as it was if the browser has no room. Random spreadsheets are compared with a plain
  model of which are refused, and of what the others add.
- All else that the page draws and does: dragging, search, the chart, printing, Undo's history,
  saving, and two tabs at once. Page tests read the figures back from an office that's worked out by
  hand.

## The code

| In site/src | |
|-|-|
| rules/ | The rules and their claims, with no state or views. The curve's lemmas are in proofs/ |
| desk.stet, prompts.stet, calendar.stet | The saved records, the open form, and today's date |
| views/ | The screens, each with its styles and page tests |
| sample/ | The invented office |

It uses Stet's look, sortable, data_table, undo, dialog, toasts, tabs, menus, tooltips, shortcuts,
MultiSelect, icons, csv and uploads' file button. The chart is drawn by hand, since there's no part
for charts. The list of letters is plain buttons and not tabs, since it wraps on a phone and a tab
list is made to run one way. The questions before a restore and an import are AlertDialogs and not
`dialog.confirm`, which has no room for boxes or lists.
