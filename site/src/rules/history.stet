// What has happened in a case, in order.
import ./cases { Case }
import ./days { Day }
import ./office { Office }

pub data Milestone { day: Day, text: Text }

// The latest milestone is first. Those of one day are in the order in which such things usually
// happen.
pub fn of(case: Case, books: Office) -> List<Milestone> {
  var milestones: List<Milestone> = [Milestone { day: case.details.opened, text: "Case opened" }]
  if case.permission is some(given) {
    milestones.push(Milestone { day: given.signed, text: "Permission signed" })
  }

  for inquiry in case.inquiries {
    agency = books.agency(inquiry.agency)?.short_name else "?"
    milestones.push(Milestone { day: inquiry.sent, text: "Inquiry sent to {agency}" })
    for day in inquiry.reminders {
      milestones.push(Milestone { day, text: "Reminded {agency}" })
    }

    if inquiry.answer is some(answer) {
      milestones.push(Milestone { day: answer.day, text: "{agency} answered" })
    }
  }

  if case.closing is some(closing) {
    milestones.push(Milestone { day: closing.day, text: "Case closed" })
  }

  for day in case.updates {
    milestones.push(Milestone { day, text: "Constituent updated" })
  }

  milestones.sorted_by(milestone => milestone.day).reversed()
}
