const today = 200

fn after_steps(steps: [Step]) -> Case {
  var case = Case(1, Details { name: "Ada", matter: "A late check", opened: 100 })
  for step in steps { case.apply(step, today) }
  case
}

const permit = Step.permit(Permission { agencies: [1, 2], signed: 105 })

test "a case goes through the five stages" {
  var case = after_steps([])
  var stages: List<Stage> = [case.stage()]
  for step in [permit, :ask(1, 110, ""), :answer(1, 130, ""), :close(131, "")] {
    case.apply(step, today)
    stages.push(case.stage())
  }

  expect stages == Stage.all
}

test "a case with two inquiries is answered only when both are" {
  var case = after_steps([permit, :ask(1, 110, ""), :ask(2, 111, ""), :answer(1, 130, "")])
  expect case.stage() == :sent
  case.apply(:answer(2, 140, ""), today)
  expect case.stage() == :answered
  case.apply(:ask(1, 150, ""), today)
  expect case.stage() == :sent
}

test "an agency is asked or reminded only with permission" {
  expect after_steps([:ask(1, 110, "")]) fails :not_covered(1)
  expect after_steps([permit, :ask(3, 110, "")]) fails :not_covered(3)
  expect after_steps([permit, :ask(1, 104, "")]) fails :not_covered(1)
  expect after_steps([
    permit,
    :ask(1, 110, ""),
    :withdraw_permission,
    :remind(1),
  ]) fails :not_covered(1)
}

test "neither a reminder nor a second inquiry restarts the count" {
  var case = after_steps([permit, :ask(1, 110, ""), :remind(1), :remind(1)])
  expect case.inquiries[0].reminders == [today]
  expect case.apply(:ask(1, today, ""), today) fails :already_waiting(1)
  expect case.wait_of(case.inquiries[0], today) == Wait { days: 90, is_answered: false }
}

test "closing stops the count without an answer, and reopening carries it on" {
  var case = after_steps([permit, :ask(1, 110, ""), :close(150, "")])
  expect case.wait_of(case.inquiries[0], today) == Wait { days: 40, is_answered: false }
  expect case.apply(:answer(1, 160, ""), today) fails :is_closed
  case.apply(:reopen, today)
  expect case.wait_of(case.inquiries[0], today) == Wait { days: 90, is_answered: false }
}

test "dates that can't be true are refused" {
  ask = Step.ask(1, 110, "")
  expect after_steps([:permit(Permission { agencies: [1], signed: 201 })]) fails :in_the_future
  expect after_steps([
    :permit(Permission { agencies: [1], signed: 105, last_day: 104 }),
  ]) fails :not_before(105)
  expect after_steps([permit, :ask(1, 201, "")]) fails :in_the_future
  expect after_steps([permit, ask, :answer(1, 109, "")]) fails :not_before(110)
  expect after_steps([permit, ask, :answer(1, 201, "")]) fails :in_the_future
  expect after_steps([permit, ask, :answer(1, 130, ""), :close(129, "")]) fails :not_before(130)
  expect after_steps([:close(201, "")]) fails :in_the_future
}

test "an answer can't be taken back while a later inquiry waits on the same agency" {
  var case = after_steps([permit, :ask(1, 110, ""), :answer(1, 120, ""), :ask(1, 130, "")])
  expect case.correct(0, :take_back_answer) fails :already_waiting(1)
  case.correct(1, :remove)
  expect case.correct(1, :remove) fails :changed_elsewhere
  case.correct(0, :take_back_answer)
  expect case.wait_of(case.inquiries[0], today) == Wait { days: 90, is_answered: false }
}
