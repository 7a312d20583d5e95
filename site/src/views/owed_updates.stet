// The constituents who are owed an update.
import fields
import extra/data_table { DataTable }
import ../calendar
import ../desk
import ../prompts
import ../rules/cases { Case, CaseId }
import ../rules/updates
import ./banners { Banner }
import ./frame { Frame }

data Row { id: CaseId, name: Text, matter: Text, why: Text, days: Int, contact: Text }
Row is fields.Fields

fn row_for(case: Case) -> Row? {
  owed = try updates.owed(case, desk.outlook)
  Row {
    id: case.id,
    name: case.details.name,
    matter: case.details.matter,
    why: owed.reason.label,
    days: calendar.today - owed.since,
    contact: case.details.contact,
  }
}

fn draft_update(id: CaseId) {
  if desk.books.case(id) is some(case) { prompts.show(:about(case, :update)) }
}

view OwedUpdates() at "/updates" in Frame {
  live rows = desk.books.cases.filter_map(row_for).sorted_by(row => -row.days)
  live columns = [
    data_table.column("name", "Constituent"),
    data_table.column("matter", "Matter"),
    data_table.column("why", "Why", filter: true),
    data_table.column("days", "Since"),
    data_table.column("contact", "Phone or email", sortable: false),
    data_table.actions_column("Update", width: 140),
  ]
  live table = data_table.table(@rows, row => "{row.id}", @columns)

  <title>"Updates · When to Chase"</title>
  <main class="flow">
    <Banner/>
    <hgroup>
      <h1>"Updates owed"</h1>
      <p>
        "Constituents who have news that they haven't been told, or who have heard nothing for "
        "{desk.books.policy.update_days.with_noun("day", "days")}."
      </p>
    </hgroup>
    <div class="panel">
      <DataTable table={@table} label="Updates owed" empty="Everyone is up to date.">
        view cell(row, field) {
          match field {
            "name" => <button class="link" on.click={prompts.open_sheet(row.id)}>{row.name}</button>
            "days" => "{calendar.relative(-row.days)}"
            "actions" => <button
              class="small"
              aria-label="Draft update for {row.name}"
              on.click={draft_update(row.id)}
            >
              "Draft update"
            </button>
            else => "{@table.cell_text(row, field)}"
          }
        }
      </DataTable>
    </div>
  </main>
}
