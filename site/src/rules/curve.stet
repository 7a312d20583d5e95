// How long an agency takes to answer, by the Kaplan-Meier estimate.
//
// Averaging the answers that have come flatters a slow agency, whose slowest inquiries are the very
// ones that are still out. So on each day that brought an answer, this asks what share was answered
// of all the inquiries that had waited that long, answered since or not, and multiplies those up.
import ./days { DayCount }
import ./inquiry { Wait }

part proofs/curve

// Shares are counted in billionths and rounded down, so that an exact half is never missed by a
// rounding error, as it can be with floats.
pub const whole = 1_000_000_000
pub type Share = Int where 0 <= it <= whole

// From this many days after sending, this share of inquiries is still unanswered.
pub data Drop { day: DayCount, unanswered: Share }

// The estimate as a textbook gives it, a day at a time.
spec fn unanswered_after(waits: [Wait], day: Int) -> Int {
  claim 0 <= result <= whole

  if day < 0 { return whole }
  before = unanswered_after(waits, day - 1)
  reached = waits.count(wait => wait.days >= day)
  answered = waits.count(wait => wait.is_answered and wait.days == day)
  if answered == 0 { before } else { before * (reached - answered) / reached }
}

// Whether the estimate has this percentage of inquiries answered by this day.
pub spec fn has_reached(waits: [Wait], percent: Int, day: Int) -> Bool {
  (whole - unanswered_after(waits, day)) * 100 >= whole * percent
}

// `found` is the first day by which the estimate gets that far, or none if it never does.
pub spec fn is_day_reaching(waits: [Wait], percent: Int, found: DayCount?) -> Bool {
  every day: Int {
    has_reached(waits, percent, day) == (found is some(first) and first <= day)
  }
}

// The drops are in order and on the estimate, and there's one for each answer.
pub spec fn is_curve_of(drops: [Drop], waits: [Wait]) -> Bool {
  is_in_order = every later in 0..drops.size {
    every earlier in 0..later { drops[earlier].day < drops[later].day }
  }

  is_in_order
    and drops.all(drop => drop.unanswered == unanswered_after(waits, drop.day))
    and waits.all(wait => not wait.is_answered or drops.any(drop => drop.day == wait.days))
}

// There's a drop for each length of wait that has ended in an answer, shortest first.
pub fn estimate(waits: [Wait]) -> List<Drop> {
  claim every drop in result { drop.unanswered == unanswered_after(waits, drop.day) }
  claim every later in 0..result.size {
    every earlier in 0..later { result[earlier].day < result[later].day }
  }

  // Every answer shows in the curve, and nothing but an answer does.
  claim every wait in waits {
    if wait.is_answered { result.any(drop => drop.day == wait.days) }
  }

  claim every drop in result { waits.has(Wait { days: drop.day, is_answered: true }) }

  var drops = List<Drop>(), unanswered: Share = whole, previous = -1
  while next_answer(waits, previous) is some(day) {
    invariant previous >= -1 and unanswered == unanswered_after(waits, previous)
    invariant every wait in waits {
      if wait.is_answered and wait.days <= previous { drops.any(drop => drop.day == wait.days) }
    }

    proof is_level_between_answers(waits, previous, day - 1)

    reached = waits.count(wait => wait.days >= day)
    answered = waits.count(wait => wait.is_answered and wait.days == day)
    unanswered = unanswered * (reached - answered) / reached
    drops.push(Drop { day, unanswered })
    previous = day
  }

  drops
}

// The shortest answered wait that's longer than `previous`.
fn next_answer(waits: [Wait], previous: Int) -> DayCount? {
  claim every wait in waits {
    if wait.is_answered and wait.days > previous { result is some(day) and day <= wait.days }
  }

  claim if result is some(day) {
    day > previous and waits.has(Wait { days: day, is_answered: true })
  }

  var shortest: DayCount? = none
  for wait in waits {
    if wait.is_answered and wait.days > previous {
      shortest = min(wait.days, shortest else wait.days)
    }
  }

  shortest
}

// The day by which this percentage of inquiries is answered. It's none if the curve never gets that
// far, because too many are still out.
pub fn day_reaching(drops: [Drop], percent: Int) -> DayCount? {
  require 0 <= percent <= 100
  claim every waits: List<Wait> {
    if percent > 0 and is_curve_of(drops, waits) { is_day_reaching(waits, percent, result) }
  } by {
    is_reached_only_by_answers(waits, percent)
    never_rises(waits)
  }

  drops.first_where(drop => drop.unanswered * 100 <= whole * (100 - percent))?.day
}

// One more unanswered inquiry, however young or old, never makes an agency look faster on any day.
pub proof fn waiting_never_flatters(waits: [Wait], days: DayCount, day: Int) {
  spec more = waits + [Wait { days, is_answered: false }]
  claim 0 <= unanswered_after(waits, day) <= unanswered_after(more, day)

  if day >= 0 { waiting_never_flatters(waits, days, day - 1) }
}
