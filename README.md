# When to Chase Agencies

This is a casework board for a legislator's office, whose constituents are waiting on government
agencies. It learns how long each agency takes to answer, raises the cases that are unusually late
or near a hardship date, and gathers them into one follow-up letter for each agency. It runs in the
browser, has no server, and sends nothing anywhere. You send the letters yourself.

## Running it

It's written in Stet, whose pages are experimental. It has been tried only in Chromium, and not on a
real phone or with a screen reader.

    stet run --watch    # serves it at http://127.0.0.1:8080
    stet test           # runs the tests
    stet prove          # proves the claims
    stet release        # writes the site to site/dist

Serve site/dist at the top of a site, from a host that answers unknown paths with index.html.

## The words that are used here

- A **case** is one constituent's matter, and has a card on the board. An **inquiry** is a question
  that you've sent to one agency about it. The constituent's **permission** says which agencies you
  may write to, and on which days. It's said to cover those.
- Each agency has a **line**, which is the longest wait that's usual for it. An inquiry that has
  waited longer is **late**. A **raised** card is flagged, and goes to the top of its column.
- An agency's letter **numbers** the cases that it chases. It may also **list**, after its
  signature, the other inquiries that are waiting there.
- A **copy** is an agency's letter as it was when you last pressed Copy or Print. The page remembers
  who was in it, since the board may change before the letter has gone.
- **Marking** is pressing "Mark as sent" once the copy has gone. That's what records the reminders.

## An example

Save these rows as cases.csv. On a first visit, go to **Settings**, press **Import a spreadsheet**,
and choose that file.

```
Name,Matter,Opened,Covers,Signed,Agency,Sent,Reference,Answered
Ann Ito,Back pay,1/6/2025,SSA,1/6/2025,SSA,1/20/2025,A-1,
Bo Park,Lost card,1/6/2025,,,SSA,1/27/2025,B-2,
Cy Diaz,Pension,1/6/2025,VA,1/6/2025,VA,1/22/2025,C-3,2/5/2025
```

The preview says "It adds 3 cases, 2 waiting inquiries and 1 answer." Press **Import**.

On the **Board**, Cy's card is under Answered. SSA has sent no answers to learn from, so its line is
30 days. Ann and Bo have waited longer, and their cards are raised under Inquiry sent. Bo's also
says "No permission to contact SSA".

**Follow-ups** has SSA's letter, and shows Bo beside it under "Held back". Press **Copy**, and this
is on your clipboard. The two parts in brackets depend on the day.

```
[today's date]
Congressional Liaison
Social Security Administration

Re: Follow-up on 1 unanswered inquiry

Dear Congressional Liaison,

Our office is still waiting for an answer to the inquiry below. The constituent has given us permission to discuss their case with you.

1. Ann Ito (your reference A-1)
   Back pay
   Sent January 20, 2025, and waiting [the number of] days.

Please tell us where this case stands, and when we can expect a decision. Thank you for your help.

Sincerely,
Constituent Services
```

Press **Mark as sent**, and the page says "Recorded 1 reminder to SSA." Ann moves to "Chased
lately", and is due again in 14 days. Her wait still counts from January 20, 2025.

## The screens

A first visit shows an invented office, which is called the sample. Try things on it, and then press
**Start my own board**.

- On the **Board**, drag a card or press its arrow to record its permission, inquiry, answer or
  closing. Press the card itself to see its history, or to correct it. Dates can be in the past, so
  entering a few old cases teaches the board at once.
- In **Follow-ups**, copy or print each agency's letter, send it, and mark it. Late cases that have
  no permission are shown beside the letter, and aren't copied or printed.
- **Updates** shows who's owed a word from you, with a draft of it.
- **Agencies** shows each agency's reply times, beside what its answers alone would have suggested.
  An agency's form can have its letter list your other waiting inquiries.
- In **Settings**, you can set the signature and the office's rules, import a spreadsheet, and
  download or restore a backup.

Cases are kept, unencrypted, in this browser alone. It has room for several thousand.

## Importing a spreadsheet

Settings and an empty board offer **Import a spreadsheet**, and a blank one to download. It's CSV in
UTF-8. Row 1 has these headings, in any order, and only the first three are required.

| About the | Headings |
|-|-|
| Case | Name, Matter, Opened, Contact, Notes, Hardship date, Hardship reason, Last update, Closed, Outcome |
| Permission | Covers, Signed, Last day |
| Inquiry | Agency, Sent, Reference, Reminded, Answered, Answer |

Dates are 2027-03-01 or 3/1/2027, month first, with all four digits of the year. Covers and Reminded
are lists, with semicolons. An agency goes by either of its names. Matching headings, agencies and
cases ignores capitals. Other columns, blank rows and outer spaces are ignored, and so is a row that
fills only other columns.

A row has one inquiry or none. Rows with the same Name, Matter and Opened are one case, spelled as
in the first. Its other case and permission cells can be on any of them.

A preview counts the cases, waiting inquiries and answers to be added. It names skipped cases,
ignored columns, and new open cases that wait on an agency which they don't cover today. It says if
the sample will go, and follows what another tab does while it's open.

The preview lists each fault with its column, its reason, and its row as a spreadsheet numbers it.
It's a fault if any of these is so:

- A required heading or cell is missing, or a known heading is there twice.
- A date can't be read. For one such as 5/24/26, the reason says that the year needs four digits.
- The board doesn't list an agency, or two agencies go by the name, one as its full name and one as
  its short name.
- Covers is filled without Signed, Agency without Sent, or the reverse. The same goes for Last day
  without Signed, Hardship reason without its date, Outcome without Closed, Answer without Answered,
  and any inquiry cell without Sent. The cell that's filled is at fault.
- A date is before 1990, or is after today. Only Hardship date and Last day may be after today.
- Last day is before Signed, or a reminder or an answer is before Sent.
- Closed is before Opened, or before any date of the case's inquiries.
- Rows of one case fill a case or permission cell differently, repeat an Agency and Sent, or leave
  two inquiries to one agency unanswered. The later row is at fault. The same date or the same
  agencies may be written in another way, but other text has to match, capitals and all.

## The rules

Days are calendar days, by the device's clock. A reminder or an update that's dated after today, as
by a clock that ran ahead, counts for nothing until that day. Settings can change each period of 14,
30 or 90 days, to any from 1 to 365.

### The brief's three

1. **A case is in an agency's letter only if its permission covers that agency today,** whether it
   would be numbered or listed. A permission that's withdrawn, narrowed or past its last day takes
   the case out. Its card stays raised.
2. **An unanswered inquiry counts as waiting at least that long, and never as answered.** The
   estimate of an agency's reply times is Kaplan-Meier's, which is made for such waits. If a case is
   closed unanswered, its count stops on that day.
3. **A reminder doesn't reset the days waited.** Nor does a second inquiry, which is refused while
   the first is waiting on the same agency.

### Lateness

4. An inquiry is late once it has waited longer than its agency's line. That's the day by which an
   estimated 80% of the agency's inquiries are answered, and an answer from years ago counts as much
   as last week's. Until the agency has sent 5 answers, its line is 30 days. If so many are
   unanswered that the estimate never reaches 80%, it's 30 days or the agency's slowest answer,
   whichever is longer. The office's limit, "Always chase after", is 90 days, and shortens any line
   that's longer. It doesn't change the estimate or its curve.
5. An open case is raised if it's late, so **one whose inquiry has waited longer than the office's
   limit is always raised.** It's also raised from 14 days before its hardship date. It stays raised
   after that date, until the date is cleared or the case is closed.

### Cases

6. A case may wait on several agencies, and is answered once all of them have answered.
7. A case can't be closed before it was opened, whether you set the closing or move the opening. If
   an older board has one that was, its other details can still be edited.
8. In a permission, an agency whose name is just what you typed, ignoring capitals, is offered
   first, and Enter chooses it. A short name goes ahead of a full one. If it's already chosen, no
   agency is offered that only has those letters inside its name.
9. A constituent is owed an update for an answer or a closing that they haven't been told of, and
   after 30 days of silence on an open case.
10. **No case is opened on a board that has sample cases.** Asking for a new case first offers to
    clear the sample. A sample case's name can't be changed, though all else can be tried on it. A
    board or a backup that already has both kinds opens as it is, and clearing its sample keeps the
    real cases.

### Letters

11. A letter numbers the agency's waiting inquiries that are late or near a hardship date. After a
    reminder, one isn't numbered for 14 days, or 3 if a hardship date is near.
12. A letter may give the name, the matter, that agency's reference, the dates of the inquiry and
    its reminders, and a hardship that's near, with its reason. A permission covers all of those for
    each agency that it names.
13. If an agency's box "List our other waiting inquiries in its letter" is ticked, its letter goes
    on after the signature. It lists the open cases' inquiries that are waiting on that agency and
    aren't numbered, apart from those that rule 1 keeps out. Each has one line, with the name, any
    reference and the date sent. The oldest is first, and ties go by the order in which the cases
    came onto the board. With none to list, or with the box unticked, the letter ends with the
    signature. The box starts unticked, also in older boards and backups. **The list chases
    nobody.** The subject and the page's counts go by the numbered cases alone, and with none of
    those there's nothing to send.

### Copies and marking

14. Pressing Copy or Print makes that agency's copy, in place of any earlier one, even if the
    browser then doesn't copy or print it. Printing from the browser's own menu doesn't count. If
    the date has changed since the letter was drawn, Copy and Print only redraw it, and ask for
    another press.
15. **Marking never records a reminder for an inquiry that wasn't numbered in the copy,** even one
    that was in its list and is numbered by now. It records a reminder, dated today, for each
    inquiry that was numbered in the copy and is still numbered in the letter. The others stay in
    the letter. A copy is marked once.
16. **A copy remembers everyone who was on the paper until it's marked, discarded or replaced,**
    whether they were numbered or listed, and whatever becomes of their inquiries. Its agency can't
    be removed meanwhile. There are three exceptions:
    - It forgets a case that's deleted, which is warned of only in the question before the deletion.
    - It forgets a case that a restore can't match (rule 22).
    - Restoring a backup that doesn't list its agency takes the whole copy away (see Limits).
17. If a copy remembers someone who's no longer covered, the page warns you not to send it, and
    gives their present names. That agency's button says "Don't send the copy". The warning's
    "Discard that copy" forgets the copy, and records no reminder.
18. Undo, Redo and restoring a backup never take back a Copy or Print, or bring back an older one.
    The latest stands, for each case that's the same, and each of its inquiries that has the same
    agency and date. Where several cases are alike (rule 22), a copy that named one names them all
    after a restore, but an inquiry stays in it only under the same hidden number and reference.
    Undoing a marking or a discarding brings its copy back to be marked, unless there's a newer one.

### Undo, other tabs and backups

19. The last 30 changes can be undone, and all of those redone until another change is made. A
    reload, or a save in another tab, forgets them.
20. A form isn't saved if another tab has changed its case or agency since it was opened, other than
    by a reminder or a copy. It says so, and keeps what was typed until it's closed.
21. **For a case that's on the board, a restore never lets you write to an agency that you couldn't
    before, today or later, unless you tick that case's box.** Its question lists each case for
    which the backup would, with those agencies. One that's left unticked keeps what both
    permissions allow: the agencies on both, from the later signing to the earlier last day. If no
    agency is on both, it has no permission on file. One Undo takes back the whole restore.
22. A case on the board and one in the backup are the same if they have the same name, matter and
    opening date, ignoring capitals. Each case also has a hidden number, given in the order in which
    the cases come onto a board. Two with the same name and number are the same too, as after a
    matter is corrected, unless name, matter and opening pair either one off with just one other
    case. **Where several are alike in all three, each counts as the same as all of the others.** So
    each of the backup's is listed unless all of the board's allow what it does, and left unticked
    it keeps what all allow. **A case that has been deleted or renamed since comes back as the
    backup has it,** permission and all, but a change of capitals isn't a renaming. An agency is on
    both if its full name or its short name is the same. If both have been changed since, it counts
    as another agency, so the cases that it covers are listed.

### Imports

23. **An import never changes a case of yours that's on the board, and importing a file again at
    once adds nothing.** A case is skipped whole if the board already has one with that Name and
    Opened. Importing clears any sample cases, and they cause no skips. With nothing to add, nothing
    changes. One Undo takes back the whole import.
24. **An imported case is covered for exactly the agencies and days that its Covers, Signed and Last
    day give.** An inquiry or a reminder that those don't cover comes in anyway, as history, and
    counts like any other. The forms still refuse those.
25. **Every inquiry that isn't skipped comes in once, with its own dates, or nothing does.** Without
    an Answered date, it's unanswered. Nothing is imported if there's any fault, even in a skipped
    case, if the file isn't such a CSV, or if the browser has no room for the result.
26. An imported answer has been passed on if Last update is that day or later. A case that comes in
    closed is owed no update, so all of its answers count as passed on.

## Limits

### Permissions and letters

- An agency that's typed in a permission's form, but not chosen, is dropped when the form is saved.
  The page still says that it recorded the permission.
- An update never asks for a new permission when one has run out. Its draft says that you're still
  waiting, or will send an inquiry, though you can't write to the agency.
- An inquiry that's kept out of a letter's list for want of permission is shown under "Held back"
  only once it's late or near a hardship date (rule 13). Until then, checking the list with the
  agency won't show that they've lost it.

### Copies

- A letter that's printed from the browser's own menu is no copy (rule 14), so nothing warns you if
  someone in it then withdraws.
- "You've copied or printed this letter" goes by the numbered cases alone. The page says it even if
  the letter has gained a list since.
- An inquiry that was only in a copy's list, and is now numbered, counts among those that weren't
  "in what you last copied or printed" (rule 15).
- Restoring a backup that doesn't list an agency drops that agency's copy, and its warning. If the
  backup has another agency under its hidden number, which the board doesn't list, the copy passes
  to that one, since it may be the same agency under new names.
- An inquiry that's removed and then restored is no longer in its copy, so marking doesn't remind
  it. The warning still names its case.

### Imports, backups and older boards

- A restore can't protect a case that has been deleted or renamed since the backup (rule 22).
- An import knows a case only by its Name and Opened (rule 23). One that you've deleted, renamed or
  redated comes in again, with the permission that the file gives it. The preview counts it, and
  doesn't say that it has been here before.
- For the same reason, a person's second matter that was opened on the same day can't be imported
  later. The preview names it as skipped, without its matter.
- If an imported Matter has a line break, "Edit details" shows the words on each side of it run
  together. After any typing in that box, so does the letter.
- A backup isn't refused for an impossible date. An inquiry that's sent in the future waits 0 days
  until then, and an answer from before its inquiry took 0 days. Either can be removed and entered
  again.
- An older board or backup may have a date before 1990. A form that shows such a date can't be saved
  until it's corrected.
- A sample card that was renamed before rule 10 forbade it is still a sample, and is cleared with
  the rest.

### Losing work

- If the browser is full, a change is shown and announced as usual, beside a notice that it couldn't
  be saved. A reload then loses it, even if it's a withdrawal. A board from an older version can
  grow at its next save, so even a withdrawal may not fit.
- Two tabs that save within about 50 milliseconds of each other can lose a change, and neither says
  so.
- A Copy or Print in another tab is a save, so it makes this tab forget what it could undo (rule
  19).
- Escape closes a form without asking, and drops what was typed.
- Reopening a case drops its closing date and its outcome. Dragging a card out of Closed does that
  without asking, even by a stray drag. Undo brings them back, but not after a reload.

## What's proved

A claim is a statement in the code that `stet prove` shows to be true for every input. The claims in
site/src/rules hold for every board and date that the rules are given, if the call returns. That the
page gives them the right ones, and draws and saves their answers, is only tested.

**Cases** (cases.stet, office.stet, updates.stet)

A step is something that you record in a case, such as a permission, an answer or its closing. A
correction edits an inquiry's reference, takes back its answer, or removes it.

- Each step or correction is accepted exactly when it's allowed. It's then recorded in full in that
  case, and nothing else on the board changes. One that's refused changes nothing.
- Withdrawing a permission always works, and leaves no agency covered. The only other step that
  changes a permission is recording one. Undo and a restore can still bring an old one back.
- A step records an inquiry or a reminder only if the permission covers the agency on its date. An
  import isn't a step, and brings them in whether or not they were covered.
- A reminder changes no wait, whether it's recorded by itself or by marking a letter. No step
  changes when an inquiry was sent, and only recording an answer makes one answered. A case never
  has two inquiries waiting on one agency. The caseworker can still remove an inquiry as a mistake,
  delete its case, undo, or restore a backup.
- No case is opened on a board that has samples, and no change gives a sample another name. Undo and
  a restore can bring back a board that had both kinds. Clearing the sample removes exactly the
  samples.
- No step puts a closing before its opening, unless both dates were so already.
- A case's stage follows from its record, as in rule 6.
- An update is owed exactly when rule 9 says, with a true reason and date. A new answer or closing
  makes one owed, and marking it as told settles it.

**Lateness** (office.stet, curve.stet, pace.stet, attention.stet)

- An agency's waits are exactly those of its own inquiries, each with the days that rule 2 gives it.
- Each point of the curve is the Kaplan-Meier estimate, in billionths and rounded down at each
  answer. There's a point for each answer, and for nothing else.
- Each listed agency's line is where rule 4 puts it, by that estimate. Once it has sent 5 answers,
  its usual time is the first day by which half are answered. One more unanswered inquiry never
  makes the estimate faster on any day, or makes the line earlier.
- A case is late or near a hardship date exactly when rules 4 and 5 say, and raised cases are sorted
  ahead of the rest. An open case that has waited past the limit is raised, whatever any agency has
  answered.

**Letters** (letters.stet, office.stet)

- A letter numbers exactly the open cases that rules 1 and 11 call for, once each, with hardships
  first and then the oldest. So one that's past the limit is in it, if it's covered and wasn't
  reminded lately. Every other inquiry that's late or urgent is shown beside the letter, with its
  days since the first sending.
- An entry has its own case's name and matter, and that inquiry's reference, reminders and days
  since the first sending. It has the hardship only if that's near.
- With the box ticked, a letter's list has exactly the open, covered cases that are waiting on that
  agency and aren't numbered, once each, in rule 13's order. Each has its own name, and its
  unanswered inquiry's reference and date. With the box unticked, the list is empty. That an empty
  list adds no words to the letter is only tested, as is that the list alone is nothing to send.

**Copies** (letters.stet, office/copies.stet, office/handover.stet)

- Copying a letter remembers exactly its waiting inquiries, and which of them were only in its list.
  It records no reminder. No step adds an inquiry to a copy.
- No step or correction takes a case out of a copy, or puts one in, even if it removes the inquiry.
- The warning not to send a copy names exactly those who are remembered in it, numbered or in its
  list, and aren't covered today.
- Discarding a copy forgets it, and changes nothing else.
- Marking a letter records no reminder for an inquiry that isn't numbered in that agency's copy. One
  that is gets today's reminder exactly if rules 1 and 11 still number it. Marking succeeds just
  when there's a copy, uses it up, and changes nothing else.
- After Undo, Redo or a restore, the latest copy names just the cases that are the same as those
  that it named, whatever their inquiries, and each inquiry has the place that the same one had.
  That's for each agency that's on the board afterward (rule 16). Undoing a marking or a discarding
  brings that copy back, unless there's a newer one (rule 18). Telling that two inquiries or two
  agencies are the same is only tested, as is that Undo and Redo know which changes were restores.

**Undo and backups** (office/handover.stet, office/restoring.stet, matching.stet, backup.stet)

A matching case is one that's the same by rule 22. A restore finds exactly those, in any order.

- Going back to an earlier board gives exactly that board, apart from its copies. That Undo and Redo
  pick the right board is only tested.
- Unless you tick a case, a restore covers it for no agency, today or later, that any matching case
  on the board didn't cover on that day. Telling by their names that two agencies are the same is
  only tested.
- The question before a restore lists exactly the matching cases that would gain such an agency,
  with those agencies. One that's left unticked is then covered exactly when all of their
  permissions covered it. That it has no permission on file if no agency is on both is only tested.
  All else is exactly the backup's, apart from its copies.
- If a board lists every agency that its cases name, it still does after any change, and its backup
  reads back the same. That assumes that the browser parses JSON rightly.

**Imports** (importing.stet, caseload.stet, office/imports.stet)

These start from a spreadsheet's rows as they were read. Reading its text into rows, dates and
agencies is only tested, as is which files are refused for a fault, though a cell that has a date
before 1990 is proved to have one.

- An import leaves each of your own cases as it was, and no sample beside them. One that's refused
  changes nothing.
- A row is skipped exactly if one of your own cases has its Name and Opened. Each other row is of
  just one new case, and each new case has a row. Afterward all of the rows would be skipped, so
  importing them again is refused.
- A new case is covered for exactly the agencies and days that its own rows give.
- It has one inquiry for each of its rows that has an Agency or a Sent, and no others. That has the
  row's agency, sending, reminders and answer's date, and is answered just if Answered is filled.

**The whole page** (app.stet), assuming that Stet's runtime behaves as its model says

- Its code uses the network only to load its logo.
- Deleting a case, clearing the sample, restoring a backup and importing each come after a yes,
  though Undo and Redo never ask. A restore uses the ticks from its question, and an import the
  spreadsheet that was previewed. Each question's words, buttons and boxes are only tested.
- Before a step, a correction or a deletion, and before an agency is edited or removed, the page
  checks that the record is as you saw it (rule 20). The check passes exactly when it's unchanged,
  reminders and copies aside. That each form checks the right record is only tested.
- Only the rules for letters make or mark a copy, and only the sample marks cases as samples.

## What's checked as it runs

- A saved board or a backup is refused if two cases or two agencies share an id, or a case has two
  inquiries waiting on one agency. A backup is also refused if it names an agency that it doesn't
  list. Neither is checked for dates that can't be true.
- A saved board that can't be read is set aside at the next save, and Settings offers it as a
  download from then on.
- Some sums and indexes keep a guard. One that failed would stop that action, or blank that view.

## What's only tested

Besides what's named above, these have tests and no proof:

- That the estimate in the claims really is Kaplan-Meier's. It's compared with a published curve,
  and with a second way of working it out.
- The example near the top of this page, on two days that are years apart.
- The words of the letters and updates, the default periods, and the order among raised cards.
- That the forms record what was typed, and that each form, change, copy and printout uses today's
  date, even just after midnight.
- That Copy and Print remember the letter that's on the screen. Random sessions on the page are
  compared with a model of what was copied. Others, on the rules alone, mix corrections, renamings,
  restores, Undo and Redo, and compare the warning with who was on the paper.
- The order in which a permission's form offers the agencies (rule 8).
- An import's preview, its list of faults, the cells that aren't named above, rule 26, and that the
  board stays as it was if the browser has no room. Random spreadsheets are compared with a plain
  model of which are refused, and of what the others add.
- All else that the page draws and does: dragging, search, the chart, printing, Undo's history,
  saving, and two tabs at once. Page tests read the figures back from an office that's worked out by
  hand.

## The code

| In site/src | |
|-|-|
| rules/ | The rules and their claims, with no state or views. The curve's lemmas are in proofs/ |
| rules/office/ | The parts of office.stet for imports, restores and copies. The top of copies.stet says how a copy is kept |
| desk.stet, prompts.stet, calendar.stet | The saved records, the open form, and today's date |
| views/ | The screens, each with its styles and page tests |
| sample/ | The invented office |

A file's tests are beside it, under the same name. In views/, a rule that spans several screens has
a test file of its own: marking, copy_warning, letter_list, undo, saving, restoring, importing or
sample_board. Midnight and a wrong clock are in calendar.tests, and forms that another tab gets
ahead of are in views/forms.tests. The page tests share their offices in views/fixture.tests, and
their steps in views/driver.tests.

The page uses Stet's look, sortable, data_table, undo, dialog, toasts, tabs, menus, tooltips,
shortcuts, MultiSelect, icons, csv and uploads' file button. The chart is drawn by hand, since
there's no part for charts. The list of letters is plain buttons and not tabs, since it wraps on a
phone and a tab list is made to run one way. The questions before a restore and an import are
AlertDialogs and not `dialog.confirm`, which has no room for boxes or lists.
