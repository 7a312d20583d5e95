// The office's records as this browser keeps them, and what follows from them today.
import storage
import extra/undo { History }
import widgets/toasts
import ./calendar
import ./rules/attention
import ./rules/days { Day }
import ./rules/letters
import ./rules/office { Office }
import ./rules/pace { Outlook }
import ./rules/permission { AgencyId }
import ./rules/updates
import ./sample/sample

const storage_key = "casework"

var first_visit = sample.office(calendar.today)

// The area `:unsent` is the one that outlasts a crash of the browser.
live store =
  storage.slot(storage_key, @first_visit, area: :unsent, on.outside_change: forget_history())

var history = History<Office>.new(max_steps: 30)

pub live books = @store.value
pub live outlook = Outlook(@books, calendar.today)
pub live by_urgency = attention.by_urgency(@books.cases, @outlook)
pub live follow_ups = @books.agencies.map(agency => letters.draft(@books, agency.id, @outlook))
pub live letters_ready = @follow_ups.count(letter => not letter.items.is_empty())
pub live updates_owed = @books.cases.count(case => updates.owed(case, @outlook) is not none)
pub live is_damaged = @store.is_unreadable
pub live can_undo = @history.can_undo()

pub fn short_name(agency: AgencyId) -> Text { @books.agency(agency)?.short_name else "?" }

pub fn full_name(agency: AgencyId) -> Text { @books.agency(agency)?.name else "An unknown agency" }

pub fn saved_text() -> Text { Storage.get(:unsent, storage_key) else "" }

// Every change to the records goes through here. One that fails saves nothing.
pub fn change<E>(news: Str, make_change: pure fn(edit Office, Day) fails E) fails E {
  today = calendar.refresh()
  before = @store.change(books => {
    was = copy books
    make_change(edit books, today)
    was
  })

  @history.record(before)
  announce(news)
}

pub fn undo() {
  var earlier = copy @books
  if not @history.undo(edit earlier) { return }
  @store.set(earlier)
  announce.stop()
  toasts.show("Undone.")
}

// Only the latest change has a toast, so its Undo can't take back some other change.
action announce(news: Text) {
  restart if running

  if await toasts.show_with_button(news, "Undo", duration: 6s) { undo() }
}

// Going back past another tab's change would erase that tab's work.
fn forget_history() {
  @history.clear()
  announce.stop()
}
