// What each screen says when the cases aren't the caseworker's own.
import ../desk
import ../prompts
import ./backup_panel

pub view Banner() {
  if desk.is_damaged {
    <div class="banner is-damaged" role="alert">
      <p>
        <b>"Your saved board couldn't be read, "</b>
        "so this is the sample. Download what was saved before you change anything, or restore a backup in Settings."
      </p>
      <button class="small" on.click={backup_panel.download_unreadable()}>
        "Download what was saved"
      </button>
    </div>
  } else if desk.books.has_samples() {
    <div class="banner">
      <p>
        <b>"This is a sample office, with invented people and reply times. "</b>
        <span class="wide-only">
          "Cards rise when they're unusually late for their agency, or near a hardship date."
        </span>
      </p>
      <button class="small" on.click={prompts.start_own_board()}>"Start my own board"</button>
    </div>
  }
}
