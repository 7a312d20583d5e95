// When to Chase: a casework board that learns how long each agency takes to answer.
import calls { CallError }
import widgets/dialog
import ./desk
import ./prompts
import ./rules/cases { Case }
import ./rules/importing
import ./rules/letters
import ./rules/office { Office }
import ./sample/sample
import ./views/agencies
import ./views/board
import ./views/follow_ups
import ./views/frame { Frame }
import ./views/import_question
import ./views/owed_updates
import ./views/restore_question
import ./views/settings

// These cover every handler on every screen, including those that are added later.

// The page sends nothing anywhere. It only loads its own logo.
claim never uses network except [frame.Logo]

// Deleting a case and clearing the sample each come after a yes.
claim before Office.delete_case(_, _) { dialog.confirm returned true }

claim before Office.clear_samples(_) {
  dialog.confirm returned true or import_question.ask(_) returned true
}

// So does a restore, which takes the backup that was asked about, and the ticks that were given.
claim before Office.restore(_, backup, ticked, _) {
  restore_question.ask(backup) returned some(ticked)
}

// And so does an import, which takes the spreadsheet that was previewed.
claim before importing.bring_in(_, sheet, _) { import_question.ask(sheet) returned true }
claim never uses Office.import_cases except [importing.bring_in]

// Only the invented cases are ever marked as samples.
claim never uses Office.mark_all_as_samples except [sample.office]

// Only a restore narrows a permission by itself.
claim never uses Case.limit_permission except [Office.restore]

// A record is changed only after a check that it's still as the caseworker saw it.
claim before Office.correct(_, _, _, _) { Office.check_case returned _ }
claim before Office.delete_case(_, _) { Office.check_case returned _ }
claim before Office.revise_agency(_, _) { Office.check_agency returned _ }
claim before Office.remove_agency(_, _) { Office.check_agency returned _ }
claim never uses Office.apply except [prompts.take_steps, sample.office]

// Nothing goes around the rules for a letter's copy, or brings back an old board but Undo and Redo.
claim never uses Office.set_copy except [letters.record_copying]
claim never uses Office.mark_copy except [letters.record_sending]
claim never uses Office.go_back_to except [desk.undo, desk.redo]

// Undo is told of every restore.
claim never uses Office.restore except [desk.restore]

view Missing(error: CallError) at else in Frame {
  <main class="flow narrow">
    <h1>{error.message}</h1>
    <p><a href="/">"Go to the board"</a></p>
  </main>
}
