// Random spreadsheets, from their text to the board, against a plain reading of the rules.
import random { Rng }
import time
import ./caseload { Faulty }
import ./days { Day }
import ./helpers { add, asked, new_office, pensions, tax, today }
import ./importing
import ./office { NothingToAdd }
import ./spreadsheet

// There are few values of each, so that rows often clash and dates often tie.
data Line {
  name: Text,
  matter: Text,
  opened: Day,
  closed: Day?,
  covers: List<Int>,
  signed: Day?,
  last_day: Day?,
  agency: Int?,
  sent: Day?,
  reminded: Day?,
  answered: Day?,
}

fn some_day(edit rng: Rng, chance: F64, from: Int, to: Int) -> Day? {
  if rng.chance(chance) { today + rng.between(from, to) } else { none }
}

fn invent(edit rng: Rng) -> Line {
  // A row mostly has all that goes together, or none of it.
  permits = if rng.chance(0.3) { 0.9 } else { 0.02 }
  asks = if rng.chance(0.7) { 0.97 } else { 0.02 }
  Line {
    name: ["al", "bo"][rng.below(2)],
    matter: if rng.chance(0.8) { "visa" } else { "refund" },
    opened: if rng.chance(0.7) { today - 100 } else { today - 2 },
    closed: some_day(edit rng, 0.15, -3, 0),
    covers: if rng.chance(permits) { [pensions, tax][rng.below(2)..] } else { [] },
    signed: some_day(edit rng, permits, -4, -3),
    last_day: some_day(edit rng, permits / 2.0, -4, 2),
    agency: if rng.chance(asks) { rng.between(pensions, tax) } else { none },
    sent: some_day(edit rng, asks, -6, -3),
    reminded: some_day(edit rng, asks / 4.0, -4, 0),
    answered: some_day(edit rng, asks / 2.0, -4, 1),
  }
}

fn spelled(words: Str, edit rng: Rng) -> Text {
  if rng.chance(0.5) { " {words.upper_ascii()}" } else { words }
}

fn written(day: Day?, edit rng: Rng) -> Text {
  date = time.Date.from_day_number(day else return "")
  if rng.chance(0.5) { "{date}" } else { "{date.month}/{date.day}/{date.year}" }
}

fn named(agencies: [Int], edit rng: Rng) -> Text {
  var names = List<Text>()
  for id in agencies {
    both = if id == tax { ["Tax Office", "tax"] } else { ["Pensions Office", "pen"] }
    names.insert(rng.below(names.size + 1), spelled(both[rng.below(2)], edit rng))
  }

  names.join(";")
}

fn file_of(lines: [Line], edit rng: Rng) -> Text {
  var text = "Name,Matter,Covers,Agency,Opened,Closed,Signed,Last day,Sent,Reminded,Answered"
  for it in lines {
    text.add("\n{spelled(it.name, edit rng)},{spelled(it.matter, edit rng)}")
    text.add(",{named(it.covers, edit rng)},{named([it.agency].filter_map(id => id), edit rng)}")
    for day in [it.opened, it.closed, it.signed, it.last_day, it.sent, it.reminded, it.answered] {
      text.add(",{written(day, edit rng)}")
    }
  }

  text
}

fn is_before(first: Day?, second: Day?) -> Bool {
  (first, second) is (some(earlier), some(later)) and earlier < later
}

fn differ(first: Day?, second: Day?) -> Bool {
  is_before(first, second) or is_before(second, first)
}

fn is_faulty(lines: [Line]) -> Bool {
  for at, a in lines {
    same = lines.filter(b => (b.name, b.matter, b.opened) == (a.name, a.matter, a.opened))
    is_signed = same.any(b => b.signed is not none)
    if is_signed != same.any(b => not b.covers.is_empty()) { return true }
    if a.last_day is not none and not is_signed { return true }
    if (a.agency is none) != (a.sent is none) { return true }
    if a.sent is none and (a.reminded is not none or a.answered is not none) { return true }
    if is_before(today, a.answered) { return true }
    if is_before(a.reminded, a.sent) or is_before(a.answered, a.sent) { return true }
    for b in same {
      if is_before(a.last_day, b.signed) { return true }
      if [b.opened, b.sent, b.reminded, b.answered].any(day => is_before(a.closed, day)) {
        return true
      }

      if differ(a.closed, b.closed) or differ(a.signed, b.signed) { return true }
      if differ(a.last_day, b.last_day) { return true }
      if a.covers != b.covers and a.covers.size > 0 and b.covers.size > 0 { return true }
    }

    for b in lines[..at] {
      if same.has(b) and a.agency is not none and a.agency == b.agency {
        if a.sent == b.sent or (a.answered is none and b.answered is none) { return true }
      }
    }
  }

  false
}

test "an import is refused just when the rules say, and otherwise gives the board its rows" (
  seed: u32,
) {
  var rng = random.new(seed), books = new_office()
  add(edit books, "Bo", [asked(tax, 40), :withdraw_permission])
  before = copy books
  var lines = List<Line>()
  for _ in 0..rng.between(1, 4) { lines.push(invent(edit rng)) }
  sheet = spreadsheet.parse(file_of(lines, edit rng))
  new = lines.filter(it => (it.name, it.opened) != ("bo", today - 100))
  if is_faulty(lines) {
    expect importing.bring_in(edit books, sheet, today) fails Faulty { .. }
    expect books == before
    return
  }

  if not new.is_empty() { importing.bring_in(edit books, sheet, today) }
  expect importing.bring_in(edit books, sheet, today) fails NothingToAdd {}
  expect books.cases[0] == before.cases[0]
  expect books.cases.size == 1 + Set.of(new.map(it => (it.name, it.matter, it.opened))).size
  for case in books.cases[1..] {
    (name, matter) = (case.details.name.lower_ascii(), case.details.matter.lower_ascii())
    own = new.filter(it => (it.name, it.matter, it.opened) == (name, matter, case.details.opened))
    expect case.closing?.day == own.filter_map(it => it.closed).first()
    expect case.inquiries.map(it => (it.agency, it.sent, it.reminders.first(), it.answer?.day))
      == own.filter_map(it => (try it.agency, try it.sent, it.reminded, it.answered))
    for agency in [pensions, tax] {
      for day in today - 6..=today + 4 {
        is_covered = own.any(it => it.covers.has(agency))
          and not own.any(it => is_before(day, it.signed) or is_before(it.last_day, day))
        expect case.may_contact(agency, day) == is_covered
      }
    }
  }
}
