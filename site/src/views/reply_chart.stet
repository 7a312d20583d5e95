// An agency's reply times as a curve, with a dot under it for each inquiry that's waiting.
import ../calendar
import ../desk
import ../prompts
import ../rules/attention
import ../rules/cases { CaseId }
import ../rules/chart { Axis }
import ../rules/curve
import ../rules/days
import ../rules/pace { Pace }
import ../rules/permission { AgencyId }

pub view ReplyChart(agency: AgencyId, learned: Pace) {
  live waits = desk.books.waits_at(agency, calendar.today)
  live longest = @waits.map(wait => Int(wait.days)).max() else 0

  // An axis that was scaled to a short limit would cut the curve off.
  live axis = chart.axis(@longest, learned.own_line())
  live last_day = min(@longest, @axis.span)
  live shaded_to = min(@last_day, learned.late_after)
  live answers_alone = curve.estimate(@waits.filter(wait => wait.is_answered))

  <figure>
    <figcaption>
      <span class="key estimate">"Share answered, counting those still waiting"</span>
      <span class="key answers-alone">"Going by answers alone"</span>
    </figcaption>
    <div class="plot">
      for percent in [0, 50, pace.late_percent, 100] key percent {
        <div class="level" style.bottom="{percent}%"><span>"{percent}%"</span></div>
      }
      <div class="late-zone" style.left="{@axis.percent(learned.late_after)}%">
        <span>"Unusually late"</span>
      </div>
      if learned.drops.is_empty() {
        <p class="no-curve muted">"The curve starts with the first answer."</p>
      }
      <svg
        viewBox="0 0 {@axis.span} 100"
        preserveAspectRatio="none"
        role="img"
        aria-label="The share of inquiries answered, by days since sending"
      >
        <polygon points="{chart.corners(learned.drops, @shaded_to)} {@shaded_to},100"/>
        <polyline class="answers-alone" points={chart.corners(@answers_alone, @last_day)}/>
        <polyline class="estimate" points={chart.corners(learned.drops, @last_day)}/>
      </svg>
    </div>
    <div class="ticks">
      for day in @axis.ticks() key day {
        <span style.left="{@axis.percent(day)}%">
          "{day}" if day == @axis.span and @longest > day { "+" }
        </span>
      }
    </div>
    <WaitingDots agency={agency} axis={@axis}/>
  </figure>
}

data Dot { key case_id: CaseId, name: Text, days: Int, is_late: Bool }

view WaitingDots(agency: AgencyId, axis: Axis) {
  live dots = waiting_on(agency)
  live rows = axis.stack(@dots.map(dot => dot.days))

  <div class="dots" style.height="{((@rows.max() else -1) + 1) * 15}px">
    for at, dot in @dots {
      label = "{dot.name}, waiting {days.count(dot.days)}"
      <button
        class="plain dot"
        class.is-late={dot.is_late}
        aria-label={label}
        data-tip={label}
        style.left="{axis.percent(dot.days)}%"
        style.top="{@rows[at] * 15}px"
        on.click={prompts.open_sheet(dot.case_id)}
      ></button>
    }
  </div>
  <p class="muted">
    "Days since the inquiry was sent."
    if not @dots.is_empty() { " Each dot is a constituent who's waiting now." }
  </p>
}

fn waiting_on(agency: AgencyId) -> List<Dot> {
  dots = desk.books.cases.filter_map(case => {
    inquiry = try case.waiting_on(agency)
    Dot {
      case_id: case.id,
      name: case.details.name,
      days: attention.days_waited(inquiry, desk.outlook),
      is_late: attention.days_over(inquiry, desk.outlook) > 0,
    }
  })

  dots.sorted_by(dot => dot.days)
}
