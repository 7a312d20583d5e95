// The lemmas for the curve's claims. Each goes by induction on the day.
part of curve

proof fn is_level_between_answers(waits: [Wait], from: Int, to: Int) {
  require -1 <= from <= to
  require every wait in waits { not (wait.is_answered and from < wait.days <= to) }
  claim unanswered_after(waits, to) == unanswered_after(waits, from)

  if from < to { is_level_between_answers(waits, from, to - 1) }
}

// So a search of the drops can't miss the day on which a percentage is reached.
pub proof fn is_reached_only_by_answers(waits: [Wait], percent: Int) {
  claim every day: Int {
    if percent > 0 and has_reached(waits, percent, day) { has_answer_reached(waits, percent, day) }
  } by {
    finds_answer(waits, percent, day)
  }
}

spec fn has_answer_reached(waits: [Wait], percent: Int, day: Int) -> Bool {
  any wait in waits {
    wait.is_answered and wait.days <= day and has_reached(waits, percent, wait.days)
  }
}

proof fn finds_answer(waits: [Wait], percent: Int, day: Int) {
  claim if percent > 0 and has_reached(waits, percent, day) {
    has_answer_reached(waits, percent, day)
  }

  if day >= 0 { finds_answer(waits, percent, day - 1) }
}

// So a percentage that has been reached stays reached.
proof fn never_rises(waits: [Wait]) {
  claim every from: Int {
    every to: Int {
      if from <= to { unanswered_after(waits, to) <= unanswered_after(waits, from) }
    }
  } by {
    never_rises_between(waits, from, to)
  }
}

proof fn never_rises_between(waits: [Wait], from: Int, to: Int) {
  require from <= to
  claim unanswered_after(waits, to) <= unanswered_after(waits, from)
  decreases to - from

  if from < to { never_rises_between(waits, from, to - 1) }
}
