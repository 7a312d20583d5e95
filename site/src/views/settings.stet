// Who signs the letters, and the office's rules of thumb.
import widgets/shortcuts
import ../desk
import ../keys
import ../rules/letters
import ../rules/office { Period, Policy, Sender }
import ../rules/pace
import ./backup_panel { BackupPanel }
import ./banners { Banner }
import ./form_parts { SideBySide }
import ./frame { Frame }
import ./import_buttons { ImportButtons }

view Settings() at "/settings" in Frame {
  <title>"Settings · When to Chase"</title>
  <main class="flow narrow">
    <Banner/>
    <h1>"Settings"</h1>
    // Each form starts over if what's saved is changed, as by Undo or in another tab.
    <SenderForm key={desk.books.sender} saved={desk.books.sender}/>
    <PolicyForm key={desk.books.policy} saved={desk.books.policy}/>
    <div class="panel">
      <h2>"Spreadsheet"</h2>
      <p>
        "Bring in cases from a CSV file with the blank one's headings, and a row for each inquiry. "
        "Only Name, Matter and Opened are required. Dates are 2027-03-01 or 3/1/2027, and Covers "
        "and Reminded are lists, with semicolons. You'll see a preview first."
      </p>
      <ImportButtons/>
    </div>
    <BackupPanel/>
    <div class="panel">
      <h2>"Keys"</h2>
      <shortcuts.Sheet commands={keys.commands}/>
    </div>
  </main>
}

view SenderForm(saved: Sender) {
  var draft = saved

  fn save() {
    sender = copy @draft
    desk.change("Saved the signature.", (books, _) => books.sender = copy sender)
  }

  <form class="panel" on.submit={save()}>
    <h2>"Signature"</h2>
    <SideBySide>
      <label>"Your name" <input value={edit @draft.name}/></label>
      <label>"Office" <input placeholder="Office of Senator…" value={edit @draft.office}/></label>
    </SideBySide>
    <div><button disabled={@draft == saved}>"Save signature"</button></div>
  </form>
}

view PolicyForm(saved: Policy) {
  var draft = saved

  fn save() {
    policy = @draft
    desk.change("Saved the office's rules.", (books, _) => books.policy = policy)
  }

  <form class="panel" on.submit={save()}>
    <h2>"Your office's rules"</h2>
    <SideBySide>
      <DaysField
        label="Chase a new agency after"
        hint="Used until it has sent {pace.answers_needed} answers."
        days={edit @draft.fallback_days}
      />
      <DaysField
        label="Always chase after"
        hint="However slow an agency has been."
        days={edit @draft.limit_days}
      />
    </SideBySide>
    <SideBySide>
      <DaysField
        label="Raise a hardship"
        hint="This long before its date."
        days={edit @draft.hardship_days}
      />
      <DaysField
        label="Between reminders"
        hint="At most {letters.urgent_rest_days} days, near a hardship date."
        days={edit @draft.rest_days}
      />
      <DaysField
        label="Update constituents every"
        hint="Even if there's no news."
        days={edit @draft.update_days}
      />
    </SideBySide>
    <div><button disabled={@draft == saved}>"Save rules"</button></div>
  </form>
}

view DaysField(label: Str, hint: Str, edit days: Period) {
  <label>
    {label}
    <span class="input">
      <input aria-label={label} inputmode="numeric" required value={edit @days}/>
      <span class="muted">"days"</span>
    </span>
    <small>{hint}</small>
  </label>
}
