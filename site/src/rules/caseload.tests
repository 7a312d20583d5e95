import ./helpers { new_office, pensions, tax }
import ./spreadsheet

const march_1 = 20_878
const february_1 = march_1 - 28

fn cases_in(lines: [Text]) -> List<Case> {
  read(spreadsheet.parse(lines.join("\n")), new_office().agencies, march_1)
}

fn february(day: Int) -> Day { february_1 + day - 1 }

test "each of the 19 columns lands in its own place" {
  [case] = cases_in([
    spreadsheet.blank().trim(),
    "Al,Visa,2/1/2027,555-0101,Shy,4/1/2027,Rent,2/8/2027,2/9/2027,Paid,"
      + "TAX;PEN,2/2/2027,2/20/2027,TAX,2/3/2027,A-1,2/5/2027;2/4/2027,2/6/2027,Yes",
  ]) else panic("it's one case")

  expect case.details == Details {
    name: "Al",
    matter: "Visa",
    opened: february(1),
    contact: "555-0101",
    notes: "Shy",
    hardship: Hardship { day: march_1 + 31, reason: "Rent" },
  }

  expect case.permission
    == Permission { agencies: [pensions, tax], signed: february(2), last_day: february(20) }
  expect case.updates == [february(8)]
  expect case.closing == Closing { day: february(9), outcome: "Paid", is_passed_on: true }
  expect case.inquiries == [
    Inquiry {
      agency: tax,
      sent: february(3),
      reference: "A-1",
      reminders: [february(4), february(5)],
      answer: Answer { day: february(6), summary: "Yes", is_passed_on: true },
    },
  ]
}

test "rows with the same name, matter and opening are one case, spelled as in the first" {
  found = cases_in([
    "Name,Matter,Opened,Covers,Signed,Agency,Sent",
    "Éva,Visa,2/1/2027,TAX,,PEN,2/3/2027",
    "Éva,Refund,2/1/2027",
    "Éva,Visa,2/2/2027",
    "ÉVA,visa,2027-02-01,,2/2/2027,TAX,2/4/2027",
  ])
  expect found.map(it => (it.details.name, it.details.matter, it.inquiries.size))
    == [("Éva", "Visa", 2), ("Éva", "Refund", 0), ("Éva", "Visa", 0)]
  expect found.map(it => it.permission)
    == [Permission { agencies: [tax], signed: february(2) }, none, none]
}

test "an answer has been passed on by an update on its day or later, or if its case is closed" {
  (last_update, closed, is_passed_on) = each(
    ("", "", false),
    ("2/5/2027", "", false),
    ("2/6/2027", "", true),
    ("2/7/2027", "", true),
    ("", "2/6/2027", true),
    ("2/5/2027", "2/9/2027", true),
  )
  found = cases_in([
    "Name,Matter,Opened,Agency,Sent,Answered,Last update,Closed",
    "Al,Visa,2/1/2027,PEN,2/3/2027,2/6/2027",
    "Al,Visa,2/1/2027,,,,{last_update},{closed}",
  ])
  expect found[0].inquiries[0].answer?.is_passed_on == is_passed_on
}
