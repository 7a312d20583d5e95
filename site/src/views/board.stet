// The board, which has a column for each stage with its raised cards on top.
import extra/sortable
import ../desk
import ../prompts
import ../rules/cases { Stage }
import ../rules/filter { Filter }
import ./board_tools { FilterBar, Tallies }
import ./banners { Banner }
import ./card { Card }
import ./frame { Frame }
import ./import_buttons { ImportButtons }

// Closed cases pile up for years, so they're drawn this many at a time.
const closed_batch = 25

view Board() at "/" in Frame {
  var chosen = Filter {}
  var closed_limit = closed_batch
  live matching = desk.by_urgency.filter(case => @chosen.shows(case, desk.outlook))
  live totals = Stage.all.map(stage => @matching.count(case => case.stage() == stage))
  live columns = Stage.all.map(stage => {
    var cards = @matching.filter(case => case.stage() == stage)
    if stage == :closed { cards.truncate(@closed_limit) }
    cards
  })

  live dragging = sortable.board(
    @columns,
    case => case.id,
    case => case.details.name,
    on.move: prompts.move(value.id, Stage.all[value.to.list]),
  )

  <title>"Board · When to Chase"</title>
  <main class="board">
    <h1 class="sr-only">"Board"</h1>
    <Banner/>
    if desk.books.cases.is_empty() {
      <div class="row offer">
        <p><b>"Are your cases in a spreadsheet? "</b>"Bring them in, old answers and all."</p>
        <ImportButtons/>
      </div>
    }
    <header>
      <Tallies focus={edit @chosen.focus}/>
      <FilterBar chosen={edit @chosen}/>
    </header>
    if @chosen.is_on() {
      <p class="matches" role="status">
        "{@matching.size.with_noun("case matches", "cases match")}. "
        <button class="link" on.click={@chosen = Filter {}}>"Show all cases"</button>
      </p>
    }
    <div class="stages">
      for at, stage in Stage.all key stage {
        <section
          class="stage"
          class.has-no-match={@chosen.is_on() and @totals[at] == 0}
          data-stage={stage.name}
        >
          <h2>{stage.label} <span class="total">"{@totals[at]}"</span></h2>
          if @totals[at] == 0 and not @chosen.is_on() { <p class="hint">{hint(stage)}</p> }
          <sortable.Column board={@dragging} index={at} label={stage.label} class="cards">
            view row(case) { <Card case={case}/> }
          </sortable.Column>
          if @columns[at].size < @totals[at] {
            <button class="ghost small" on.click={@closed_limit += closed_batch}>
              "Show older"
            </button>
          }
        </section>
      }
    </div>
  </main>
}

table hint(stage: Stage) -> Str {
  :intake    => "A new case starts here, until its permission form comes back."
  :permitted => "Cases whose constituent has said which agencies you may ask."
  :sent      => "Cases that are waiting on an agency. Late ones rise to the top."
  :answered  => "Each answer teaches the board how long that agency takes."
  :closed    => "Finished cases. Their reply times still count."
}
