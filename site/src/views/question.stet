// A question that has more in it than `dialog.confirm` can hold, and the wait for its answer.
import router
import ../calendar

// It's open while it has a `subject`. Each dialog keeps its own, so that one's yes can't answer
// another.
pub type Question<Subject, Answer> { pub readonly subject: Subject? = none, answer: Answer? = none }

pub fn Question.new() -> Question<Subject, Answer> { Question {} }

pub fn Question.open(edit self, take subject: Subject) { (@subject, @answer) = (subject, none) }

pub fn Question.reply(edit self, take answer: Answer?) { (@subject, @answer) = (none, answer) }

// Gives the answer, which is none if there has been no reply.
pub fn Question.close(edit self) -> Answer? {
  @subject = none
  @answer.take()
}

// Going Back or Forward ends the wait too. That leaves no answer, so it's a no.
pub fn wait_for_reply(has_replied: fn() -> Bool) {
  // What the question shows can depend on today's date.
  _ = calendar.refresh()
  asked_at = copy router.url
  await until has_replied() or router.url != asked_at
}
