// What has happened in a case, in order.
import ./cases { Case }
import ./days { Day }
import ./office { Office }

pub data Entry { day: Day, text: Text }

// The latest entry is first. Those of one day are in the order in which such things usually happen.
pub fn of(case: Case, books: Office) -> List<Entry> {
  var entries: List<Entry> = [Entry { day: case.details.opened, text: "Case opened" }]
  if case.permission is some(given) {
    entries.push(Entry { day: given.signed, text: "Permission signed" })
  }

  for inquiry in case.inquiries {
    agency = books.agency(inquiry.agency)?.short_name else "?"
    entries.push(Entry { day: inquiry.sent, text: "Inquiry sent to {agency}" })
    for day in inquiry.reminders { entries.push(Entry { day, text: "Reminded {agency}" }) }
    if inquiry.answer is some(answer) {
      entries.push(Entry { day: answer.day, text: "{agency} answered" })
    }
  }

  if case.closing is some(closing) {
    entries.push(Entry { day: closing.day, text: "Case closed" })
  }

  for day in case.updates { entries.push(Entry { day, text: "Constituent updated" }) }
  entries.sorted_by(entry => entry.day).reversed()
}
