// What the board has learned of each agency's reply times.
import fields
import extra/data_table
import widgets/tabs
import ../calendar
import ../desk
import ../prompts
import ../rules/attention
import ../rules/curve
import ../rules/days
import ../rules/office { Agency }
import ../rules/pace { Pace }
import ../rules/permission { AgencyId }
import ./banners { Banner }
import ./frame { Frame }
import ./reply_chart { ReplyChart }

view Agencies(edit show: AgencyId? = none) at "/agencies" in Frame {
  live chosen =
    desk.books.agencies.first_where(it => it.id == @show) else desk.books.agencies.first()

  <title>"Agencies · When to Chase"</title>
  <main class="flow">
    <Banner/>
    <header>
      <hgroup>
        <h1>"How long each agency takes"</h1>
        <p>
          "An unanswered inquiry counts as taking at least as long as it has waited, so slow cases aren't overlooked."
        </p>
      </hgroup>
      <button on.click={prompts.show(:agency(none))}>"Add an agency"</button>
    </header>
    if @chosen is some(agency) and desk.outlook.pace(agency.id) is some(learned) {
      <div class="panel">
        <tabs.Tabs
          id="agency"
          aria-label="Agency"
          items={desk.books.agencies.map(it => it.id)}
          selected={agency.id}
          on.select={@show = value}
        >
          view label(id) { "{desk.short_name(id)}" }
        </tabs.Tabs>
        <tabs.Panel id="agency" class="findings">
          <Findings agency={agency} learned={learned}/>
          <ReplyChart agency={agency.id} learned={learned}/>
        </tabs.Panel>
      </div>
    }
    <div class="panel"><Comparison/></div>
  </main>
}

view Findings(agency: Agency, learned: Pace) {
  live answers = desk.books.waits_at(agency.id, calendar.today).filter(wait => wait.is_answered)
  live flattering = curve.day_reaching(curve.estimate(@answers), 50)

  <div class="words">
    <h2>{agency.name}</h2>
    <dl>
      <div><dt>"Half are answered within"</dt><dd>{days_or_unknown(learned.usual)}</dd></div>
      <div><dt>"Chase after"</dt><dd class="warning">{days.count(learned.late_after)}</dd></div>
    </dl>
    <p class="basis">{basis_words(learned, @answers.size)}</p>
    if learned.usual is some(usual) and @flattering is some(shorter) and shorter < usual {
      <p class="muted flattering">
        "Going by its answers alone, you'd expect half within {days.count(shorter)}."
      </p>
    }
    <button class="small" on.click={prompts.show(:agency(agency))}>"Edit agency"</button>
  </div>
}

fn days_or_unknown(count: days.DayCount?) -> Text { days.count(count else return "Not known yet") }

fn basis_words(learned: Pace, answers: Int) -> Text {
  match learned.basis {
    :learned => "By then it has answered an estimated {pace.late_percent}% of inquiries."
    :too_many_waiting => "So many inquiries are unanswered that the estimate never reaches {pace.late_percent}%. This is its slowest answer or your office's rule, whichever is longer."
    :too_few_answers => "This is your office's rule, until it has sent {pace.answers_needed} answers. So far it has sent {answers}."
    :limited(own_line) =>
      "This is your office's limit. Without it, you'd wait {days.count(own_line)} to chase."
  }
}

data Row {
  id: AgencyId,
  name: Text,
  answered: Int,
  waiting: Int,
  late: Int,
  usual: days.DayCount?,
  late_after: Int,
}

Row is fields.Fields

fn row_for(agency: Agency) -> Row {
  overruns = desk.books.cases.filter_map(
    case => attention.days_over(try case.waiting_on(agency.id), desk.outlook)
  )
  Row {
    id: agency.id,
    name: agency.name,
    answered: desk.books.waits_at(agency.id, calendar.today).count(wait => wait.is_answered),
    waiting: overruns.size,
    late: overruns.count(over => over > 0),
    usual: desk.outlook.pace(agency.id)?.usual,
    late_after: desk.outlook.late_after(agency.id),
  }
}

view Comparison() {
  live rows = desk.books.agencies.map(row_for)
  live columns = [
    data_table.column("name", "Agency", width: 300),
    data_table.column("answered", "Answered", numeric: true),
    data_table.column("waiting", "Waiting", numeric: true),
    data_table.column("late", "Unusually late", numeric: true),
    data_table.column("usual", "Half within", numeric: true),
    data_table.column("late_after", "Chase after", numeric: true),
  ]
  live table = data_table.table(@rows, row => "{row.id}", @columns)

  <data_table.Table table={@table} label="All agencies" empty="There are no agencies yet.">
    view cell(row, field) {
      match field {
        "usual" => "{days_or_unknown(row.usual)}"
        "late_after" => "{days.count(row.late_after)}"
        else => "{@table.cell_text(row, field)}"
      }
    }
  </data_table.Table>
  if @table.page_count > 1 { <data_table.Footer table={@table}/> }
}
