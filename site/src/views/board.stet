// The board, which has a column for each stage with its raised cards on top.
import ../desk
import ../rules/cases { Stage }
import ./card { Card }
import ./frame { Frame }

view Board() at "/" in Frame {
  live columns = Stage.all.map(stage => desk.by_urgency.filter(case => case.stage() == stage))

  <title>"Board · When to Chase"</title>
  <main class="board">
    <div class="stages">
      for at, stage in Stage.all key stage {
        <section class="stage" data-stage={stage.name}>
          <h2>{stage.label} <span class="total">"{@columns[at].size}"</span></h2>
          <ul class="cards">
            for case in @columns[at] key case.id { <li><Card case={case}/></li> }
          </ul>
        </section>
      }
    </div>
  </main>
}
