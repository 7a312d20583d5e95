# Reviews

## January 9, 2027, at 1cfcbba

I read the rules and the views, and drove the built page in Chromium with its clock on March 1,
2027. These went as the README says:

- An estimate that's worked out by hand, with ties and exactly 80%, the days on each side of the
  line, a hardship and a rest, and waits after a reminder and after an unanswered closing.
- A letter with 40 numbered cases and 160 in its list, printed on 8 pages. A name with markup and a
  line break in it. Copying in one tab and marking in another. Undo and Redo across a marking.
- Spreadsheets with stray quotes, bare carriage returns, ragged rows, a second heading row and short
  years. One of 3,000 late cases, where Copy, Mark and Undo each took under a second. One of 20,000,
  which found no room and changed nothing.
- Dates that are half typed or have five-digit years, and shortcut keys inside a form.

I didn't try dragging, a phone, midnight, or two saves within 50 milliseconds.

Each case below starts with this file imported on a first visit. SSA's letter numbers Ann and Bo.

    Name,Matter,Opened,Covers,Signed,Agency,Sent,Reference
    Ann,Back pay,1/4/2027,SSA,1/4/2027,SSA,1/20/2027,A-1
    Bo,Card,1/4/2027,SSA,1/4/2027,SSA,1/21/2027,B-2

### Bugs, worst first

**1. The warning not to send a copy is lost, though the copy names someone who has withdrawn.**

- Input: Print SSA's letter. Withdraw Bo's permission, and Follow-ups rightly says not to send the
  copy. On Bo's inquiry, choose "It was recorded by mistake". Go back to Follow-ups.
- Right answer: the warning stays. The copy is unmarked and names Bo, who's on the board and isn't
  covered. Rule 1 excepts only a case that's deleted.
- What it did: the warning is gone, and the page says "You've copied or printed this letter. Mark it
  as sent once it has gone." Removing the inquiry asks nothing. If Bo's case is then deleted, that
  question has no warning either. It's the same if Bo was only in the copy's list.

Each of these ends with the same words, and no warning:

- Leave Bo's Agency, Sent and Reference blank in the file, and tick SSA's box. Record Bo's inquiry,
  Copy, Undo, and withdraw Bo's permission.
- Rename Bo to Bo Lee, Print, Undo, and withdraw Bo's permission.
- Download a backup, Print, record Bo's answer, and withdraw Bo's permission. The warning shows.
  Restore the backup, with Bo's box unticked.

**2. A restore brings back a withdrawn permission without asking, if the cases were imported in
another order.**

- Input: download a backup. In another browser, or once this one's data is lost, import the same
  file with Bo's row above Ann's. Withdraw Bo's permission there, and restore the backup.
- Right answer: the question lists "Bo: SSA", and left unticked Bo stays out of the letter (rule
  17). Bo is on the board with the same name, matter, opening and inquiry, and was neither deleted
  nor renamed (rule 18). With the rows in their first order, the question does list Bo.
- What it did: the question says only "The board has 2 cases, and the backup has 2." After Replace,
  SSA's letter numbers Bo, and says that each constituent has given permission. One new row at the
  top of the file does the same.

**3. A restore takes an inquiry out of a copy if it was answered in between.** This one is slight.

- Input: download a backup, Print SSA's letter, record Bo's answer, restore the backup, and mark the
  letter as sent.
- Right answer: two reminders. Bo's inquiry is waiting, with the case, name and date that it had in
  the copy, and a restore never takes back a Print (rule 14).
- What it did: it says "1 case wasn't in what you last copied or printed", and then "Recorded 1
  reminder to SSA, leaving 1 still to be sent." So SSA would be chased about Bo twice.

### For the owner to decide

I saw each of these. The README allows them, or doesn't rule them out, but they could hurt someone.

- **Correcting a name lets a restore undo a withdrawal** (rule 18). Download a backup, withdraw Bo's
  permission, change the name to BO, and restore. There's no box, and Bo is back in the letter. A
  change of capitals is enough, though an import would take that for the same name.
- **So it does with an import** (Limits). Withdraw Bo's permission, rename Bo to Bo Lee, and import
  the file again. The preview counts one new case without naming it, and Bo is back in the letter.
- **A withdrawal can be lost when the browser is full.** A board that was saved before letters had a
  list grows at its next save. With such a board of 202 cases, and the rest of the storage filled by
  hand, Withdraw said both "Withdrew Bo's permission." and "Your changes couldn't be saved on this
  device." After a reload, Bo was back in the letter.
- **"You've copied or printed this letter" goes by the numbered cases alone.** With Bo's inquiry
  sent on 2/24/2027, Copy, and then tick SSA's box. The page says that, though the copy has no list.
- **An inquiry that isn't covered or late is left off the list with no word on Follow-ups**
  (Limits). If the agency has lost it, checking the list won't show that.
- **A second matter that's opened on the same day can't be imported later** (rule 20). A row for
  Ann's passport, opened 1/4/2027, is skipped. The preview says "Ann, opened Jan 4", with no matter.
- **An import takes the year 0027** (Limits). A Sent of 1/21/0027 is no fault, and the letter says
  "Sent January 21, 27, and waiting 730,524 days."

## January 9, 2027, a second look, at b5cab33

The code hasn't changed since the review above, so I didn't repeat its cases. I drove the built page
in Chromium, with its clock on March 1, 2027. These went as the README says:

- Dragging a card from each column to each column, and also by the keys, by a finger and during a
  search. Every screen at a phone's width, and double taps on a form's button.
- Midnight in Los Angeles and on Kiritimati, with a permission that ends then, for Copy and for the
  browser's own Print. A clock that ran a year ahead.
- A withdrawal in one tab while another was frozen, or was left and reached again by Back. Killing
  the browser a second after a withdrawal.
- A saved board that's cut short, and backups that are cut short, empty or doubled.
- A board of 5,000 cases, where withdrawing, searching and restoring each took under two seconds.
- Odd numbers in Settings, odd characters in a case, and a board with no agencies.

I didn't try a real phone, a screen reader, or any other browser.

Each case below starts with this file imported on a first visit.

    Name,Matter,Opened,Covers,Signed,Last day,Agency,Sent,Reference,Answered,Closed,Outcome
    Ann,Back pay,1/4/2027,SSA,1/4/2027,,SSA,1/20/2027,A-1,,,
    Bo,Card,1/4/2027,SSA,1/4/2027,3/1/2027,SSA,1/21/2027,B-2,,,
    Cy,Pension,1/4/2027,VA,1/4/2027,,VA,1/22/2027,C-3,,,
    Di,Refund,1/4/2027,,,,,,,,,
    Ed,Visa,1/4/2027,State,1/4/2027,,,,,,,
    Flo,Lien,1/4/2027,IRS,1/4/2027,,IRS,1/5/2027,,,1/10/2027,Moved away

### Bugs, worst first

**1. Typing "IRS" and Enter in a permission gives the permission to VA.**

- Input: press the arrow on Di's card. Type IRS, press Enter to choose it, and press Enter to save.
- Right answer: Di's permission covers IRS, whose short name is exactly what was typed. The other
  five agencies that come with the board are each chosen in this way. Nobody should be named to an
  agency that their form doesn't cover (SPEC.md, and rule 1).
- What it did: it offered "Department of Veterans Affairs (VA)" first, already highlighted, and
  Enter chose that. The form and the card do show VA, but the page says only "Recorded Di's
  permission." Di's inquiry form then has VA filled in. With that saved, VA's letter on April 1
  numbers Di, and says that each constituent has given permission.

**2. "Edit the reference" is refused after another tab only copies a letter or records a reminder.**
This one is slight.

- Input: on Ann's inquiry, choose "Edit the reference", and type A-99. In a second tab, Copy SSA's
  letter. Press Save in the first.
- Right answer: it's saved. Rule 15 excepts a reminder or a copy, and "Edit details" does save after
  the same Copy.
- What it did: it says "That has just been changed in another tab." at each Save, so the reference
  has to be typed again in a new form. "Mark as sent" and "I reminded SSA today" do the same.

### For the owner to decide

I saw each of these. The README allows them, or doesn't rule them out, but they could hurt someone.

- **The warning not to send a copy is easy to miss** (rule 1). Print VA's letter, withdraw Cy's
  permission, and go to Follow-ups. It opens on SSA with no warning, and VA says "Nothing due". The
  warning shows only if VA is pressed. Nor can it be dismissed while there's nothing to send. It was
  still there a year later, with Cy's case closed.
- **A letter that's printed from the browser's menu gets no such warning** (rule 12). Print SSA's in
  that way, and withdraw Bo's permission. Nothing says that the paper names Bo.
- **An update never asks for a permission that has run out.** On March 5, Bo's draft says "We are
  still waiting for their answer", though the office can't chase it until Bo signs again. If one
  runs out before any inquiry, the draft says "We will let you know when we do" send one. Yet once
  Ed has withdrawn, Ed's draft says "We need your signed permission".
- **A stray drag reopens a closed case without asking** (Limits). Drag Flo's card left, and let go
  over the page's top bar. The page says "Reopened Flo's case", and Flo is in IRS's letter. After a
  reload, the closing's date and outcome are gone for good.
- **A Copy in another tab takes away Undo** (rule 16). Delete a case, and Copy a letter in a second
  tab. The deletion can't be undone, though Copy isn't itself a step for Undo.
- **Two saves at once lose one with no word** (Limits). With Ann's notes saved in one tab, and Bo's
  10 milliseconds later in another, Ann's were lost. At 100 milliseconds both were kept.
- **Escape drops all that was typed in a form** (Limits), such as a new case's notes.
- **An agency that's typed but not chosen is dropped.** In Ed's permission, type OPM and press "Save
  permission". The page says "Recorded Ed's permission", which still covers State alone.
- **Editing an imported Matter that has a line break joins two words.** With "Back pay" and "and
  benefits" on two lines of the cell, the form's box shows "Back payand benefits". After any typing
  in that box, so does the letter.
- **The form takes a closing from before the case was opened,** if it has no inquiry. Di's was
  closed on January 10, 2026. An import calls that a fault.
