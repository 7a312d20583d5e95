// The figures and the filters above the board.
import ../desk
import ../rules/filter { Filter, Focus }

// Each figure leads to the cases that it counts.
pub view Tallies(edit focus: Focus?) {
  <div class="tallies">
    for each_focus in Focus.all key each_focus {
      count = desk.books.cases.count(case => each_focus.counts(case, desk.outlook))
      <button
        class="plain tally"
        data-focus={each_focus.name}
        aria-pressed={@focus == each_focus}
        on.click={@focus = if @focus == each_focus { none } else { each_focus }}
      >
        <b>"{count}"</b> <span>{each_focus.label(count)}</span>
      </button>
    }
    <a class="tally" href="/follow-ups">
      <b>"{desk.letters_ready}"</b>
      <span>
        if desk.letters_ready == 1 { "Letter to send" } else { "Letters to send" }
      </span>
    </a>
    <a class="tally" href="/updates">
      <b>"{desk.updates_owed}"</b>
      <span>
        if desk.updates_owed == 1 { "Update owed" } else { "Updates owed" }
      </span>
    </a>
  </div>
}

pub view FilterBar(edit chosen: Filter) {
  <div class="filters">
    <input
      id="search"
      type="search"
      aria-label="Search"
      placeholder="Name, matter or reference"
      value={edit @chosen.search}
    />
    <select aria-label="Show one agency" value={edit @chosen.agency}>
      <option value="">"All agencies"</option>
      for agency in desk.books.agencies { <option value="{agency.id}">{agency.short_name}</option> }
    </select>
  </div>
}
