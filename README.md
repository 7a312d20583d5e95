# When to Chase Agencies

A casework board for a legislator's office. It learns how long each agency takes to answer, raises
the cases that are unusually late or near a hardship date, and gathers them into one follow-up for
each agency. It runs in the browser, has no server, and sends nothing anywhere.

It's written in Stet, whose pages are experimental. It has been tried only in Chromium.

    stet run --watch    # serves it at http://127.0.0.1:8080
    stet test           # runs the tests
    stet prove          # proves the claims
    stet release        # writes the site to site/dist

Serve site/dist at the top of a site, from a host that answers unknown paths with index.html.

## Using it

A first visit shows an invented office. Try anything on it, then press **Start my own board**.

- **Board.** Drag a card, or press its arrow, to record its permission, inquiry, answer or closing.
  Press the card itself for its history, and to correct it. Dates can be in the past, so entering a
  few old cases teaches the board at once.
- **Follow-ups.** Copy or print each agency's letter, send it, and mark it as sent. Late cases that
  have no permission are listed beside the letter, and aren't copied or printed.
- **Updates.** See who's owed a word from you, with a draft of it.
- **Agencies.** See each agency's reply times, beside what its answers alone would have suggested.
- **Settings.** Set the signature and the office's rules, and download a backup. Cases are kept,
  unencrypted, in this browser alone. It has room for several thousand.

## The rules

1. **A case is in an agency's letter only if its permission covers that agency today.** One that's
   withdrawn, narrowed or past its last day takes the case out. Its card stays raised. If the date
   has changed since a letter was drawn, Copy and Print only redraw it, and ask for another press.
2. **An unanswered inquiry counts as waiting at least that long, and never as answered.** The
   estimate is Kaplan-Meier's. If a case is closed unanswered, its count stops on that day.
3. **A reminder doesn't reset the days waited.** Nor does a second inquiry, which is refused while
   the first is waiting on the same agency.
4. An open case is raised if it's late, or from 14 days before its hardship date. It stays raised
   after that date, until the date is cleared or the case is closed.
5. A letter has the agency's waiting inquiries that are late or near a hardship date. After a
   reminder, one is left out for 14 days, or 3 if a hardship date is near.
6. A constituent is owed an update for an answer or a closing that they haven't been told of, and
   after 30 days of silence on an open case.
7. A case may wait on several agencies, and is answered once all of them have answered.
8. An inquiry is late once it has waited longer than its agency's line. That's the day by which an
   estimated 80% of the agency's inquiries are answered. Until it has sent 5 answers, it's 30 days.
   If so many are unanswered that the estimate never reaches 80%, it's 30 days or the agency's
   slowest answer, whichever is longer.
9. **An open case whose inquiry has waited longer than the office's limit is always raised.** The
   limit, "Always chase after", is 90 days, and shortens any line that's longer. It doesn't change
   the estimate or its curve.
10. Reply times don't fade. An answer from years ago counts as much as last week's.
11. A letter may give the name, the matter, that agency's reference, the dates of the inquiry and
    its reminders, and a hardship that's near, with its reason. A permission covers all of those for
    each agency that it names.
12. **Marking a letter as sent never records a reminder for an inquiry that wasn't in the copy.**
    The copy is the letter as it was when Copy or Print was last pressed for that agency, even if
    the browser then didn't copy or print it. Printing from the browser's own menu doesn't count.
    Marking records a reminder, dated today, for each inquiry in the copy that's still in the
    letter. The others stay in the letter.
13. A copy is marked once. After Undo it can be marked again, unless there's a newer one.
14. Undo, Redo and restoring a backup never take back a Copy or Print, or bring back an older one.
    The latest stands, for each waiting inquiry that has the same case, name and date.

Days are calendar days, by the device's clock. Settings can change each period of 14, 30 or 90 days,
to any from 1 to 365.

## What's proved

The claims are in site/src/rules, and hold for every input.

- Each entry in a drafted letter is for a case whose permission covers that agency that day, and
  counts its days from the first sending. No covered case that rule 5 calls for is missed, and none
  is listed twice (letters.stet).
- An inquiry or a reminder is recorded only if the permission covers the agency on its date. A
  reminder changes no wait. No step changes when an inquiry was sent, and only recording an answer
  makes one answered. A case never has two inquiries waiting on one agency (cases.stet). The
  caseworker can still remove an inquiry as a mistake, delete its case, or undo.
- Marking a letter records no reminder for an inquiry that isn't in that agency's copy. One that is
  gets today's reminder exactly if rules 1 and 5 still put it in the letter. Marking succeeds just
  when there's a copy, and uses it up. A new copy has no inquiry but those of its letter
  (letters.stet), and no step adds one to it (cases.stet).
- An agency's waits have as many entries as it had inquiries, and as many answers as it sent. Each
  unanswered inquiry is among them, as unanswered, with all its days (office.stet).
- Each point of the curve is the Kaplan-Meier estimate, in billionths and rounded down. There's a
  point for each answer, and for nothing else. One more unanswered inquiry never makes that estimate
  faster on any day (curve.stet).
- An agency's own line is always the office's rule or the length of a real answer. No line is
  longer than the office's limit, and cutting one short leaves the estimate alone (pace.stet).
- An open case that has waited past the limit is raised, whatever any agency has answered
  (attention.stet). It's in the letter too, if it's covered and wasn't reminded lately
  (letters.stet).
- Given the line, a case is raised exactly when rule 4 says, and raised cases are sorted ahead of
  the rest (attention.stet).
- Given what has been marked as told, an update is owed exactly when rule 6 says (updates.stet).

## What's only tested

- Reading the 50% and 80% days off the curve, and so just where the late line falls. The curve is
  also compared with a published one, and with a second way of working it out.
- The words of the letters and updates, and marking an update as told.
- That Copy and Print remember all of the letter on the screen, and that Undo, Redo and restoring
  keep the latest copy. Random sessions on the page are compared with a model of what was copied.
- All that the page draws and does: the forms, dragging, the chart, printing, Undo, saving, two tabs
  at once, and backups. Page tests read the figures back from an office that's worked out by hand.

If two tabs save within a few milliseconds of each other, one change can be lost.

## The code

| In site/src | |
|-|-|
| rules/ | The rules and their claims, with no state or views |
| desk.stet, prompts.stet, calendar.stet | The saved records, the open form, and today's date |
| views/ | The screens, each with its styles and page tests |
| sample/ | The invented office |

It uses Stet's look, sortable, data_table, undo, dialog, toasts, tabs, menus, tooltips, shortcuts,
MultiSelect, icons and uploads' file button. The chart is drawn by hand, since there's no part for
charts. The list of letters is plain buttons and not tabs, since it wraps on a phone and a tab list
is made to run one way.
