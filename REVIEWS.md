# Reviews

## January 9, 2027, at 1cfcbba

I read the rules and the views, and drove the built page in Chromium with its clock on March 1,
2027. These went as the README says:

- An estimate that's worked out by hand, with ties and exactly 80%, the days on each side of the
  line, a hardship and a rest, and waits after a reminder and after an unanswered closing.
- A letter with 40 numbered cases and 160 in its list, printed on 8 pages. A name with markup and a
  line break in it. Copying in one tab and marking in another. Undo and Redo across a marking.
- Spreadsheets with stray quotes, bare carriage returns, ragged rows, a second heading row and short
  years. One of 3,000 late cases, where Copy, Mark and Undo each took under a second. One of 20,000,
  which found no room and changed nothing.
- Dates that are half typed or have five-digit years, and shortcut keys inside a form.

I didn't try dragging, a phone, midnight, or two saves within 50 milliseconds.

Each case below starts with this file imported on a first visit. SSA's letter numbers Ann and Bo.

    Name,Matter,Opened,Covers,Signed,Agency,Sent,Reference
    Ann,Back pay,1/4/2027,SSA,1/4/2027,SSA,1/20/2027,A-1
    Bo,Card,1/4/2027,SSA,1/4/2027,SSA,1/21/2027,B-2

### Bugs, worst first

**1. The warning not to send a copy is lost, though the copy names someone who has withdrawn.**

- Input: Print SSA's letter. Withdraw Bo's permission, and Follow-ups rightly says not to send the
  copy. On Bo's inquiry, choose "It was recorded by mistake". Go back to Follow-ups.
- Right answer: the warning stays. The copy is unmarked and names Bo, who's on the board and isn't
  covered. Rule 1 excepts only a case that's deleted.
- What it did: the warning is gone, and the page says "You've copied or printed this letter. Mark it
  as sent once it has gone." Removing the inquiry asks nothing. If Bo's case is then deleted, that
  question has no warning either. It's the same if Bo was only in the copy's list.

Each of these ends with the same words, and no warning:

- Leave Bo's Agency, Sent and Reference blank in the file, and tick SSA's box. Record Bo's inquiry,
  Copy, Undo, and withdraw Bo's permission.
- Rename Bo to Bo Lee, Print, Undo, and withdraw Bo's permission.
- Download a backup, Print, record Bo's answer, and withdraw Bo's permission. The warning shows.
  Restore the backup, with Bo's box unticked.

**2. A restore brings back a withdrawn permission without asking, if the cases were imported in
another order.**

- Input: download a backup. In another browser, or once this one's data is lost, import the same
  file with Bo's row above Ann's. Withdraw Bo's permission there, and restore the backup.
- Right answer: the question lists "Bo: SSA", and left unticked Bo stays out of the letter (rule
  17). Bo is on the board with the same name, matter, opening and inquiry, and was neither deleted
  nor renamed (rule 18). With the rows in their first order, the question does list Bo.
- What it did: the question says only "The board has 2 cases, and the backup has 2." After Replace,
  SSA's letter numbers Bo, and says that each constituent has given permission. One new row at the
  top of the file does the same.

**3. A restore takes an inquiry out of a copy if it was answered in between.** This one is slight.

- Input: download a backup, Print SSA's letter, record Bo's answer, restore the backup, and mark the
  letter as sent.
- Right answer: two reminders. Bo's inquiry is waiting, with the case, name and date that it had in
  the copy, and a restore never takes back a Print (rule 14).
- What it did: it says "1 case wasn't in what you last copied or printed", and then "Recorded 1
  reminder to SSA, leaving 1 still to be sent." So SSA would be chased about Bo twice.

### For the owner to decide

I saw each of these. The README allows them, or doesn't rule them out, but they could hurt someone.

- **Correcting a name lets a restore undo a withdrawal** (rule 18). Download a backup, withdraw Bo's
  permission, change the name to BO, and restore. There's no box, and Bo is back in the letter. A
  change of capitals is enough, though an import would take that for the same name.
- **So it does with an import** (Limits). Withdraw Bo's permission, rename Bo to Bo Lee, and import
  the file again. The preview counts one new case without naming it, and Bo is back in the letter.
- **A withdrawal can be lost when the browser is full.** A board that was saved before letters had a
  list grows at its next save. With such a board of 202 cases, and the rest of the storage filled by
  hand, Withdraw said both "Withdrew Bo's permission." and "Your changes couldn't be saved on this
  device." After a reload, Bo was back in the letter.
- **"You've copied or printed this letter" goes by the numbered cases alone.** With Bo's inquiry
  sent on 2/24/2027, Copy, and then tick SSA's box. The page says that, though the copy has no list.
- **An inquiry that isn't covered or late is left off the list with no word on Follow-ups**
  (Limits). If the agency has lost it, checking the list won't show that.
- **A second matter that's opened on the same day can't be imported later** (rule 20). A row for
  Ann's passport, opened 1/4/2027, is skipped. The preview says "Ann, opened Jan 4", with no matter.
- **An import takes the year 0027** (Limits). A Sent of 1/21/0027 is no fault, and the letter says
  "Sent January 21, 27, and waiting 730,524 days."
