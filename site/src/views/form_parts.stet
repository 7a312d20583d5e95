// The parts that the forms share.
import time
import widgets/dialog
import ../calendar
import ../prompts
import ../rules/days

// A click outside doesn't close it, so a slip of the mouse can't lose what has been typed.
pub view FormDialog(title: Str, subtitle: Str = "", accept: Str, on.accept, children: view()) {
  <dialog.AlertDialog aria-label={title} on.close={prompts.dismiss()}>
    <form on.submit={on.accept()}>
      <hgroup>
        <h2>{title}</h2>
        if not subtitle.is_empty() { <p>{subtitle}</p> }
      </hgroup>
      children()
      if prompts.problem is some(problem) { <p class="alert danger" role="alert">{problem}</p> }
      <footer>
        <button type="button" on.click={prompts.dismiss()}>"Cancel"</button>
        <button class="primary">{accept}</button>
      </footer>
    </form>
  </dialog.AlertDialog>
}

pub view DateField(label: Str, edit date: time.Date?, ...input) {
  <label>
    {label} <input type="date" min="{calendar.date(days.first)}" value={edit @date} .../>
  </label>
}

// The date of something that has already happened.
pub view PastDateField(label: Str, edit date: time.Date?) {
  <DateField label={label} date={edit @date} max="{calendar.date(calendar.today)}" required/>
}

pub view SideBySide(children: view()) { <div class="side-by-side">children()</div> }
