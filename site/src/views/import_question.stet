// The preview of an import, or else the faults that stop it.
import fields
import locale
import extra/data_table
import widgets/dialog
import ../calendar
import ../desk
import ../rules/days { Day }
import ../rules/importing { Preview }
import ../rules/office { Office }
import ../rules/spreadsheet { Fault, Spreadsheet }
import ./question { Question }

var asked = Question<Spreadsheet, Bool>()

// Returns whether Import was pressed.
pub fn ask(sheet: Spreadsheet) -> Bool {
  @asked.open(sheet)
  await question.wait_for_reply(() => @asked.subject is none)
  @asked.close() else false
}

pub view ImportQuestion() {
  if @asked.subject is some(sheet) { <Dialog sheet={sheet}/> }
}

type Finding = ready(Preview) | faulty(List<Fault>)

fn examine(books: Office, sheet: Spreadsheet, today: Day) -> Finding {
  :ready(importing.preview(books, sheet, today) catch faulty { return :faulty(faulty.faults) })
}

view Dialog(sheet: Spreadsheet) {
  // Another tab can open a case or add an agency while the question is open.
  live finding = examine(desk.books, sheet, calendar.today)
  live can_import = @finding is :ready(preview) and preview.cases > 0

  <dialog.AlertDialog
    aria-labelledby="import-title"
    class="import-question"
    on.close={@asked.reply(false)}
  >
    <h2 id="import-title">
      match @finding {
        :faulty(faults) => "This spreadsheet has {faults.size.with_noun("fault", "faults")}"
        :ready(_) => if @can_import {
          "Import this spreadsheet?"
        } else {
          "There's nothing to import"
        }
      }
    </h2>
    <div class="findings">
      match @finding {
        :faulty(faults) => <Faults faults={faults} ignored={sheet.ignored}/>
        :ready(preview) => <Summary preview={preview} ignored={sheet.ignored}/>
      }
    </div>
    <footer>
      <button autofocus on.click={@asked.reply(false)}>
        if @can_import { "Cancel" } else { "Close" }
      </button>
      if @can_import {
        <button class="primary" on.click={@asked.reply(true)}>"Import"</button>
      }
    </footer>
  </dialog.AlertDialog>
}

// This comes ahead of any long list, since a misspelled heading would lose its whole column.
view Ignored(columns: [Text]) {
  if not columns.is_empty() { <p><b>"Ignored columns: "</b>{columns.join("; ")}</p> }
}

view Summary(preview: Preview, ignored: [Text]) {
  <p>
    "It adds {preview.cases.with_noun("case", "cases")}, "
    "{preview.waiting.with_noun("waiting inquiry", "waiting inquiries")} and "
    "{preview.answers.with_noun("answer", "answers")}."
  </p>
  if preview.clears_sample {
    <p class="alert warning">
      "The sample cases and their reply times will go. The agencies stay."
    </p>
  }
  <Ignored columns={ignored}/>
  if not preview.uncovered.is_empty() {
    <section>
      <h3>"Not covered today"</h3>
      <p class="muted">"These come in, but are held back from those agencies' letters."</p>
      <ul>
        for row in preview.uncovered {
          <li><b>{row.name}</b>": {locale.list(row.agencies.map(desk.short_name))}"</li>
        }
      </ul>
    </section>
  }
  if not preview.skipped.is_empty() {
    <section>
      <h3>"Skipped"</h3>
      <p class="muted">"The board already has a case with each of these names and dates."</p>
      <ul>
        for case in preview.skipped key case.id {
          <li><b>{case.details.name}</b>", opened {calendar.short(case.details.opened)}"</li>
        }
      </ul>
    </section>
  }
}

data Line { id: Int, row: Int, column: Text, reason: Text }
Line is fields.Fields

view Faults(faults: [Fault], ignored: [Text]) {
  live lines = List.filled_by(faults.size, at => {
    fault = faults[at]
    Line { id: at, row: fault.row, column: fault.column.heading, reason: fault.reason }
  })

  live columns = [
    data_table.column("row", "Row", width: 80, numeric: true),
    data_table.column("column", "Column", width: 140),
    data_table.column("reason", "Reason", sortable: false),
  ]
  live table = data_table.table(@lines, line => "{line.id}", @columns)

  <p>"Nothing was imported. Correct the file, and choose it again."</p>
  <Ignored columns={ignored}/>
  <data_table.Table table={@table} label="Faults">
    view cell(line, field) {
      // On a phone the row's number is a card's title, and has no heading over it.
      if field == "row" { <span class="narrow-only">"Row "</span> }
      "{@table.cell_text(line, field)}"
    }
  </data_table.Table>
  if @table.page_count > 1 { <data_table.Footer table={@table}/> }
}
