// When to Chase: a casework board that learns how long each agency takes to answer.
import calls { CallError }
import widgets/dialog
import ./desk
import ./rules/letters
import ./rules/office { Office }
import ./views/agencies
import ./views/board
import ./views/follow_ups
import ./views/frame { Frame }
import ./views/owed_updates
import ./views/settings

// These cover every handler on every screen, including those that are added later.

// The page sends nothing anywhere. It only loads its own logo.
claim never uses network except [frame.Logo]

// A case is deleted, or the board is cleared or replaced, only after a yes.
claim before Office.delete_case(_, _) { dialog.confirm returned true }
claim before Office.clear_samples(_) { dialog.confirm returned true }
claim before Office.restore(_, _) { dialog.confirm returned true }

// Nothing goes around the rules for a letter's copy, or brings back an old board but Undo and Redo.
claim never uses Office.set_copy except [letters.record_copying]
claim never uses Office.mark_copy except [letters.record_sending]
claim never uses Office.go_back_to except [desk.undo, desk.announce]

view Missing(error: CallError) at else in Frame {
  <main class="flow narrow">
    <h1>{error.message}</h1>
    <p><a href="/">"Go to the board"</a></p>
  </main>
}
