// How long an inquiry has waited, drawn against the line at which its agency is late.
import ../calendar
import ../desk
import ../rules/attention
import ../rules/cases { Case }
import ../rules/days
import ../rules/inquiry { Inquiry }

// The line is at the same place on every card, so that a column can be read at a glance.
const line_percent = 60

pub view WaitMeter(case: Case, inquiry: Inquiry) {
  live waited = attention.days_waited(inquiry, desk.outlook)
  live over = attention.days_over(inquiry, desk.outlook)
  live limit = desk.outlook.late_after(inquiry.agency)
  live filled = min(100, line_percent * @waited / max(1, @limit))

  <div class="wait" class.is-over={@over > 0}>
    <p>
      <span class="waited">
        <b>{desk.short_name(inquiry.agency)}</b> " · {days.count(@waited)}"
      </span>
      <span class="verdict">
        if @over > 0 { "{days.count(@over)} late" } else { "late {calendar.relative(1 - @over)}" }
      </span>
    </p>
    <div class="track" aria-hidden="true">
      <div class="filled" style.width="{@filled}%"></div>
      <div class="line" style.left="{line_percent}%"></div>
    </div>
    if not case.may_contact(inquiry.agency, calendar.today) {
      <p class="remark">"No permission to contact {desk.short_name(inquiry.agency)}"</p>
    } else if inquiry.last_reminder(calendar.today) is some(day) {
      <p class="remark">"Reminded {calendar.relative(day - calendar.today)}"</p>
    }
  </div>
}
