// An invented half year of casework, which a first visit shows. It's played through the real rules,
// from a fixed seed, so it looks the same on whichever day it's opened.
import random { Rng }
import ../rules/cases { Details, Hardship, Step }
import ../rules/days { Day }
import ../rules/office { Office }
import ../rules/permission { AgencyId, Permission }
import ./people { Bureau }

const case_count = 480
const history_days = 170

data Event { day: Day, step: Step }

pub fn office(today: Day) -> Office {
  var books = Office(), rng = random.new(7)
  ids = Bureau.all.map(bureau => books.add_agency(bureau.full_name, short_name(bureau)))
  for number in 0..case_count {
    at = rng.weighted(Bureau.all.map(it => it.weight)) else panic("the weights are positive")
    opened = today - history_days + number * history_days / case_count
    var details = invent_details(number, Bureau.all[at], opened, edit rng)
    if rng.chance(0.1) {
      details.hardship = Hardship {
        day: today + rng.between(1, 35),
        reason: people.hardship(Bureau.all[at]),
      }
    }

    events = invent_events(Bureau.all[at], ids[at], opened, edit rng)
    play(edit books, details, events, today) catch _ { panic("the sample breaks a rule") }
  }

  books.mark_all_as_samples()
  books
}

fn short_name(bureau: Bureau) -> Text {
  if bureau == :state { "State" } else { bureau.name.upper_ascii() }
}

fn play(edit books: Office, details: Details, events: [Event], today: Day) {
  id = books.open_case(details, today)
  for event in events.sorted_by(it => it.day) {
    if event.day <= today { books.apply(id, event.step, event.day) }
  }
}

fn invent_details(number: Size, bureau: Bureau, opened: Day, edit rng: Rng) -> Details {
  Details {
    name: people.name(number),
    matter: people.matters(bureau)[rng.below(4)],
    opened,
    contact: "555-01{(number % 100).zero_pad(2)}",
  }
}

// The whole life of a case, including what hasn't happened yet.
fn invent_events(bureau: Bureau, agency: AgencyId, opened: Day, edit rng: Rng) -> List<Event> {
  signed = opened + rng.between(2, 16)
  sent = signed + rng.between(1, 10)
  reply_days = (bureau.typical_days * (0.5 * rng.normal()).exp()).to_int_clamped(1, 400)
  answered = sent + if rng.chance(bureau.lost) { 400 } else { reply_days }
  closed = answered + rng.between(3, 22)
  last_day: Day? = if rng.chance(0.12) { signed + 60 } else { none }
  reference = "{short_name(bureau).upper_ascii()}-{rng.between(10_000, 99_999)}"
  summary = rng.choice(people.answers) else panic("there are answers to choose from")

  var events: List<Event> = [
    Event { day: signed, step: :permit(Permission { agencies: [agency], signed, last_day }) },
    Event { day: sent, step: :ask(agency, sent, reference) },
    Event { day: answered, step: :answer(agency, answered, summary) },
    Event { day: answered + rng.between(0, 3), step: :tell },
    Event { day: closed, step: :close(closed, "Resolved") },
    Event { day: closed, step: :tell },
  ]
  gap = rng.between(20, 38)
  for day in sent..answered by gap { events.push(Event { day, step: :tell }) }

  reminded = sent + (bureau.typical_days * 1.7).to_int_clamped(1, 400)
  if reminded < answered and last_day is none and rng.chance(0.5) {
    for day in reminded..answered by 25 { events.push(Event { day, step: :remind(agency) }) }
  }

  events
}
