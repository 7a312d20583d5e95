// The office's records as this browser keeps them, and what follows from them today.
import storage
import ./calendar
import ./rules/attention
import ./rules/pace { Outlook }
import ./rules/permission { AgencyId }
import ./sample/sample

var first_visit = sample.office(calendar.today)

// The area `:unsent` is the one that outlasts a crash of the browser.
live store = storage.slot("casework", @first_visit, area: :unsent)

pub live books = @store.value
pub live outlook = Outlook(@books, calendar.today)
pub live by_urgency = attention.by_urgency(@books.cases, @outlook)

pub fn short_name(agency: AgencyId) -> Text { @books.agency(agency)?.short_name else "?" }
