// Each agency's one follow-up, and the late cases that aren't in it.
import icons { Icon }
import locale
import widgets/toasts
import ../calendar
import ../clipboard
import ../desk
import ../prompts
import ../rules/days
import ../rules/letters { LeftOut, Letter, Standing }
import ../rules/permission { AgencyId }
import ../rules/wording { Wording }
import ./banners { Banner }
import ./frame { Frame }
import ./letter_paper { LetterPaper }

view FollowUps(edit to: AgencyId? = none) at "/follow-ups" in Frame {
  live chosen = desk.follow_ups.first_where(letter => letter.agency == @to)
    else desk.follow_ups.first_where(letter => not letter.items.is_empty())
    else desk.follow_ups.first()

  // Once a letter is up it stays up, so "Mark as sent" can't land on the next agency's.
  task keep_choice {
    run while @to != @chosen?.agency

    @to = @chosen?.agency
  }

  <title>"Follow-ups · When to Chase"</title>
  <main class="follow-ups">
    <Banner/>
    <div class="offices">
      <h1>"Follow-ups"</h1>
      <p class="muted">"One letter for each agency, with its late and urgent cases."</p>
      <ul>
        for letter in desk.follow_ups key letter.agency {
          <li>
            <button
              class="plain"
              aria-pressed={letter.agency == @chosen?.agency}
              on.click={@to = letter.agency}
            >
              <b>{desk.short_name(letter.agency)}</b>
              <Status letter={letter}/>
            </button>
          </li>
        }
      </ul>
    </div>
    if @chosen is some(letter) {
      <Draft letter={letter}/>
      <NotInLetter agency={letter.agency}/>
    }
  </main>
}

view Status(letter: Letter) {
  if letters.uncovered_in_copy(desk.books, letter.agency, calendar.today).is_empty() {
    <span class.muted={letter.items.is_empty()}>{summary(letter)}</span>
  } else {
    <span class="danger">"Don't send the copy"</span>
  }
}

fn summary(letter: Letter) -> Text {
  if letter.items.is_empty() { return "Nothing due" }
  urgent = letter.items.count(item => item.hardship is not none)
  letter.items.size.with_noun("case", "cases") + if urgent == 0 { "" } else { ", {urgent} urgent" }
}

fn words_of(letter: Letter) -> Wording {
  agency = desk.books.agency(letter.agency) else panic("a letter is drafted for a listed agency")
  wording.of(letter, agency, desk.books.sender, calendar.today)
}

// A letter that was drawn before midnight may name someone whose permission has run out since.
fn refuse_if_stale() -> Bool {
  drawn_on = calendar.today
  if calendar.refresh() == drawn_on { return false }
  toasts.show("The date has changed. Check today's letter, and press again.", kind: :error)
  true
}

view Draft(letter: Letter) {
  live uncovered = letters.uncovered_in_copy(desk.books, letter.agency, calendar.today)

  fn copy_letter() {
    if refuse_if_stale() { return }
    clipboard.copy_text(words_of(letter).text())
    desk.remember_copy(letter)
  }

  fn print_letter() {
    if refuse_if_stale() { return }
    desk.remember_copy(letter)
    Window.print()
  }

  <section class="draft">
    if not @uncovered.is_empty() {
      <p class="alert danger next-step" role="alert">
        "What you last copied or printed names {locale.list(@uncovered)}, whose permission no longer "
        "covers {desk.short_name(letter.agency)}. If it hasn't gone, don't send it."
      </p>
      <button class="discard" on.click={prompts.discard_copy(letter.agency)}>
        "Discard that copy"
      </button>
    }
    if letter.items.is_empty() {
      <div class="empty">
        <Icon name={icons.mail_check}/>
        <h2>"Nothing to send to {desk.short_name(letter.agency)} today"</h2>
        <p>
          "A letter appears here when one of its inquiries is unusually late or near a hardship date."
        </p>
      </div>
    } else {
      <div class="row tools">
        <button on.click={copy_letter()}>
          <Icon name={icons.clipboard}/>"Copy"
        </button>
        <button on.click={print_letter()}><Icon name={icons.printer}/>"Print"</button>
        <button class="primary end" on.click={prompts.mark_as_sent(letter.agency)}>
          <Icon name={icons.check}/>"Mark as sent"
        </button>
      </div>
      if @uncovered.is_empty() { <p class="muted next-step">{next_step(letter)}</p> }
      <LetterPaper words={words_of(letter)}/>
    }
  </section>
}

fn next_step(letter: Letter) -> Text {
  size = letter.items.size
  if not desk.books.has_copy(letter.agency) {
    return "{size.with_noun("case is", "cases are")} still to be sent. Copy or print the letter first, and then mark it as sent."
  }

  uncopied = size - letters.count_copied(desk.books, letter)
  if uncopied == 0 {
    return "You've copied or printed this letter. Mark it as sent once it has gone."
  }

  "{uncopied.with_noun("case wasn't", "cases weren't")} in what you last copied or printed, and will stay in the letter."
}

view NotInLetter(agency: AgencyId) {
  live left_out = letters.left_out(desk.books, agency, desk.outlook)

  <aside>
    <Group
      title="Held back"
      why="Their permission doesn't cover {desk.short_name(agency)} today, so the letter doesn't name them."
      rows={@left_out.filter(row => row.standing == :not_covered)}
      class="held-back"
    />
    <Group
      title="Chased lately"
      why="A reminder has gone. Their days still count from the first inquiry."
      rows={@left_out.filter(row => row.standing is :resting(_))}
      class="resting"
    />
    <p class="muted">"This page sends nothing."</p>
  </aside>
}

view Group(title: Str, why: Str, rows: [LeftOut], ...section) {
  if rows.is_empty() { return }
  <section ...>
    <h2>{title}</h2>
    <p class="muted">{why}</p>
    <ul>
      for row in rows {
        <li>
          <button class="link" on.click={prompts.open_sheet(row.case_id)}>{row.name}</button>
          <div class="muted">"Waiting {days.count(row.days_waited)}{due_again(row.standing)}"</div>
        </li>
      }
    </ul>
  </section>
}

fn due_again(standing: Standing) -> Text {
  :resting(until) = standing else return ""
  ", due again {calendar.relative(until - calendar.today)}"
}
