// What's usual for an agency, and when an inquiry to it becomes unusually late.
import ./cases
import ./curve { Drop }
import ./days { Day, DayCount }
import ./inquiry { Wait }
import ./office { Office, Period, Policy }
import ./permission { AgencyId }

// With fewer answers than this, one odd reply would set an agency's pace.
pub const answers_needed = 5

// An inquiry is unusually late once it has outlasted this percentage of the agency's inquiries.
pub const late_percent = 80

pub type Basis =
  | learned           // The estimate reaches `late_percent`.
  | too_many_waiting  // It doesn't, since so many inquiries are still out.
  | too_few_answers
  | limited(own_line: DayCount)  // The office's limit is shorter than the line it would have had.

// `usual` is the day by which half are answered, if that's known.
pub data Pace { drops: List<Drop>, usual: DayCount?, late_after: DayCount, basis: Basis }

pub fn learn(waits: [Wait], fallback_days: Period) -> Pace {
  claim is_own_line(waits, fallback_days, result.late_after)
  claim is_usual(waits, result.usual) and curve.is_curve_of(result.drops, waits)

  // The reason that the page gives for the line is the true one.
  claim result.basis is not :limited(_)
  claim if result.basis == :learned { curve.is_day_reaching(waits, 80, result.late_after) }
  claim if result.basis == :too_many_waiting { curve.is_day_reaching(waits, 80, none) }

  // However many inquiries an agency sits on, one that has outlasted both the office's rule and
  // every answer is late.
  claim result.late_after == fallback_days
    or waits.has(Wait { days: result.late_after, is_answered: true })
  claim (result.basis == :too_few_answers) == (waits.count(it => it.is_answered) < answers_needed)

  drops = curve.estimate(waits)
  if waits.count(wait => wait.is_answered) < answers_needed {
    return Pace { drops, usual: none, late_after: fallback_days, basis: :too_few_answers }
  }

  usual = curve.day_reaching(drops, 50)
  if curve.day_reaching(drops, late_percent) is some(day) {
    return Pace { drops, usual, late_after: day, basis: :learned }
  }

  slowest_answer = drops.last()?.day else panic("every answer is in the curve")
  Pace { drops, usual, late_after: max(slowest_answer, fallback_days), basis: :too_many_waiting }
}

// One very slow answer can move an agency's line out by months, past everyone who's still waiting.
fn Pace.limited_to(take self, limit_days: Period) -> Pace {
  claim result.late_after == min(@late_after, limit_days)
  claim result.drops == @drops and result.usual == @usual
  claim result.basis == if @late_after <= limit_days { @basis } else { :limited(@late_after) }

  if @late_after <= limit_days { return self }
  Pace { ..self, late_after: limit_days, basis: :limited(@late_after) }
}

// Where the line would be if the office had no limit.
pub fn Pace.own_line(self) -> DayCount {
  if @basis is :limited(line) { line } else { @late_after }
}

fn of_agency(books: Office, agency: AgencyId, today: Day) -> Pace {
  claim is_pace_of(books, agency, today, result)

  learned = learn(books.waits_at(agency, today), books.policy.fallback_days)
  learned.limited_to(books.policy.limit_days)
}

// What every case is measured against today. It has each agency's pace, worked out once.
pub type Outlook {
  pub readonly today: Day,
  pub readonly policy: Policy,
  paces: Map<AgencyId, Pace>,
}
  claim every _, pace in @paces { pace.late_after <= @policy.limit_days }

pub fn Outlook.new(books: Office, today: Day) -> Outlook {
  claim result.today == today and result.policy == books.policy
  claim every agency in books.agencies {
    result.pace(agency.id) == of_agency(books, agency.id, today)
  }

  // Each agency's line is learned from its own inquiries, and then cut to the office's limit.
  claim every agency in books.agencies {
    result.pace(agency.id) is some(learned)
      and is_pace_of(books, agency.id, today, learned)
      and result.late_after(agency.id) == learned.late_after
  }

  paces = Map.of(books.agencies, agency => (agency.id, of_agency(books, agency.id, today)))
  Outlook { today, policy: books.policy, paces }
}

pub fn Outlook.pace(self, agency: AgencyId) -> read Pace? { @paces.get(agency) }

// The longest wait that isn't unusually late.
pub fn Outlook.late_after(self, agency: AgencyId) -> DayCount {
  claim result <= @policy.limit_days
  claim if @paces.get(agency) is some(learned) { result == learned.late_after }

  @pace(agency)?.late_after else min(@policy.fallback_days, @policy.limit_days)
}

// Rule 4 in the README's words. It has its own figures, so that a slip in a constant above is
// caught.
spec fn is_own_line(waits: [Wait], fallback_days: Int, line: DayCount) -> Bool {
  if waits.count(wait => wait.is_answered) < 5 { return line == fallback_days }
  if not curve.is_day_reaching(waits, 80, none) { return curve.is_day_reaching(waits, 80, line) }
  line >= fallback_days
    and waits.all(wait => not wait.is_answered or wait.days <= line)
    and (line == fallback_days or waits.has(Wait { days: line, is_answered: true }))
}

spec fn is_pace_of(books: Office, agency: AgencyId, today: Day, learned: Pace) -> Bool {
  waits = books.cases.flat_map(case => cases.waits_of(case, agency, today))
  is_own_line(waits, books.policy.fallback_days, learned.own_line())
    and learned.late_after == min(learned.own_line(), books.policy.limit_days)
    and is_usual(waits, learned.usual)
    and curve.is_curve_of(learned.drops, waits)
}

spec fn is_usual(waits: [Wait], usual: DayCount?) -> Bool {
  if waits.count(wait => wait.is_answered) < 5 { return usual is none }
  curve.is_day_reaching(waits, 50, usual)
}

// An unanswered inquiry never passes for a quick answer: one more can't pull its agency's line in.
pub proof fn waiting_never_shortens_the_line(
  waits: [Wait],
  days: DayCount,
  fallback_days: Period,
  line: DayCount,
  new_line: DayCount,
) {
  spec more = waits + [Wait { days, is_answered: false }]
  claim if is_own_line(waits, fallback_days, line) and is_own_line(more, fallback_days, new_line) {
    line <= new_line
  }

  curve.waiting_never_flatters(waits, days, new_line)
  curve.is_reached_only_by_answers(waits, 80)
}
