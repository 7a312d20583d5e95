// The date where the caseworker is, kept up to date in a tab that stays open overnight.
import locale
import time
import ./rules/days { Day }

pub var today = read_clock()

task follow_the_clock {
  loop {
    await sleep(1m)
    @today = read_clock()
  }
}

// The browser's own Print goes through none of the page's buttons.
task date_each_printout {
  loop {
    await Window.wait_for(["beforeprint"])
    @today = read_clock()
  }
}

// A laptop that has just woken may not have run the task yet, so a change asks the clock itself.
pub fn refresh() -> Day {
  @today = read_clock()
  @today
}

fn read_clock() -> Day {
  now = Clock.now()
  (locale.local_date(now) else time.date(now)).day_number()
}

pub fn date(day: Day) -> time.Date { time.Date.from_day_number(day) }

// As in "Mar 4". The year is added if it isn't this one.
pub fn short(day: Day) -> Text {
  locale.date(date(day), if date(day).year == date(@today).year { :month_and_day } else { :medium })
}

pub fn relative(days_ahead: Int) -> Text {
  match days_ahead {
    -1 => "yesterday"
    0 => "today"
    1 => "tomorrow"
    else => if days_ahead > 0 { "in {days_ahead} days" } else { "{-days_ahead} days ago" }
  }
}
