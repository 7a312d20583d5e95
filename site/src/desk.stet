// The office's records as this browser keeps them, and what follows from them today.
import storage
import extra/undo { History }
import widgets/toasts
import ./calendar
import ./rules/attention
import ./rules/cases { CaseId }
import ./rules/days { Day }
import ./rules/letters { Letter }
import ./rules/matching { Basis }
import ./rules/office { Office }
import ./rules/pace { Outlook }
import ./rules/permission { AgencyId }
import ./rules/updates
import ./sample/sample

const storage_key = "casework"

var first_visit = sample.office(calendar.today)

// The area `:unsent` is the one that outlasts a crash of the browser.
live store =
  storage.slot(storage_key, @first_visit, area: :unsent, on.outside_change: forget_history())

// Undo has to know a restore, which is the one change that can give a case another id.
data Change { news: Text = "", basis: Basis = :by_id }

// The records as they were after the `latest` change.
data Snapshot { books: Office, latest: Change }

var history = History<Snapshot>.new(max_steps: 30)
var latest = Change {}

pub live books = @store.value
pub live outlook = Outlook(@books, calendar.today)
pub live by_urgency = attention.by_urgency(@books.cases, @outlook)
pub live follow_ups = @books.agencies.map(agency => letters.draft(@books, agency.id, @outlook))
pub live letters_ready = @follow_ups.count(letter => not letter.items.is_empty())
pub live updates_owed = @books.cases.count(case => updates.owed(case, @outlook) is not none)
pub live is_damaged = @store.is_unreadable
pub live can_undo = @history.can_undo()
pub live can_redo = @history.can_redo()

pub fn short_name(agency: AgencyId) -> Text { @books.agency(agency)?.short_name else "?" }

pub fn full_name(agency: AgencyId) -> Text { @books.agency(agency)?.name else "An unknown agency" }

// The latest saved board that couldn't be read. The slot sets it aside before saving over it.
pub fn unreadable_text() -> Text? {
  Storage.get(:unsent, if @is_damaged { storage_key } else { "{storage_key}.unread" })
}

// Makes a change that Undo can take back. One that fails saves nothing.
pub fn change<E>(news: Str, make_change: pure fn(edit Office, Day) fails E) fails E {
  remember(save(make_change), Change { news })
}

pub fn restore(backup: Office, ticked: [CaseId]) {
  before = save((books, today) => books.restore(backup, ticked, today))
  remember(before, Change { news: "Restored the backup.", basis: :by_name })
}

// `change` keeps on the screen what the browser wouldn't save. This keeps nothing, and returns
// false.
pub fn change_if_room<E>(news: Str, make_change: pure fn(edit Office, Day) fails E) -> Bool
    fails E {
  @store.read_again()
  (is_stand_in, saved_text) = (@store.found is none, Storage.get(:unsent, storage_key))
  before = save(make_change)
  if not @store.has_failed {
    remember(before, Change { news })
    return true
  }

  // The slot holds the change until its next save. That save mustn't leave the sample in place of
  // a board that couldn't be read, or of none.
  @store.change(books => books = copy before)
  if is_stand_in { _ = Storage.set(:unsent, storage_key, saved_text) }
  false
}

// Returns the records as they were.
fn save<E>(make_change: pure fn(edit Office, Day) fails E) -> Office fails E {
  today = calendar.refresh()
  @store.change(books => {
    was = copy books
    make_change(edit books, today)
    was
  })
}

fn remember(before: Office, made: Change) {
  @history.record(Snapshot { books: before, latest: @latest })
  @latest = made
  announce(made.news)
}

// Copying isn't a step for Undo. Nor is it a reason to save the sample over a board that couldn't
// be read.
pub fn remember_copy(letter: Letter) {
  if not @is_damaged {
    @store.change(books => letters.record_copying(edit books, letter))
  }
}

// It says what it took back, since a stray key could otherwise bring back a withdrawn permission
// unseen.
pub fn undo() {
  var snapshot = Snapshot { books: @books, latest: @latest }
  if not @history.undo(edit snapshot) { return }
  announce(@latest.news, is_undone: true)
  go_to(snapshot, @latest.basis)
}

pub fn redo() {
  var snapshot = Snapshot { books: @books, latest: @latest }
  if not @history.redo(edit snapshot) { return }
  announce(snapshot.latest.news)
  go_to(snapshot, snapshot.latest.basis)
}

fn go_to(snapshot: Snapshot, basis: Basis) {
  @store.change(books => books.go_back_to(snapshot.books, basis))
  @latest = snapshot.latest
}

// Only the latest change has a toast, so its button can't act on some other change.
action announce(news: Text, is_undone: Bool = false) {
  restart if running

  if is_undone {
    if await toasts.show_with_button("Undone: {news}", "Redo") { redo() }
  } else if await toasts.show_with_button(news, "Undo", duration: 6s) {
    undo()
  }
}

// Going back past another tab's change would erase that tab's work.
fn forget_history() {
  @history.clear()
  announce.stop()
}
