// When to Chase: a casework board that learns how long each agency takes to answer.
import calls { CallError }
import ./views/agencies
import ./views/board
import ./views/follow_ups
import ./views/frame { Frame }
import ./views/owed_updates
import ./views/settings

view Missing(error: CallError) at else in Frame {
  <main class="flow narrow">
    <h1>{error.message}</h1>
    <p><a href="/">"Go to the board"</a></p>
  </main>
}
