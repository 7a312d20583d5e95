// Choosing a spreadsheet to import, and downloading a blank one.
import browser
import icons { Icon }
import uploads { FileButton }
import widgets/toasts
import ../desk
import ../rules/importing
import ../rules/spreadsheet
import ./import_question

pub view ImportButtons() {
  <div class="row">
    <FileButton accept=".csv" multiple={false} on.files={for file in value { import_from(file) }}>
      <Icon name={icons.upload}/>"Import a spreadsheet"
    </FileButton>
    <button on.click={Files.download(File([spreadsheet.blank()], "casework-blank.csv"))}>
      <Icon name={icons.download}/>"Download a blank spreadsheet"
    </button>
  </div>
}

action import_from(file: File) {
  skip if running

  text = await Files.read_text(file)
    else return refuse("That file isn't in UTF-8. Save the spreadsheet as “CSV UTF-8”.")

  sheet = spreadsheet.parse(text) catch problem {
    return refuse("That file isn't a CSV spreadsheet: {problem.reason}.")
  }

  if not await import_question.ask(sheet) { return }
  has_room = desk.change_if_room(
    "Imported the spreadsheet.",
    (books, today) => importing.bring_in(edit books, sheet, today),
  ) catch _ {
    return refuse("The board has changed since that preview. Choose the file again.")
  }

  if not has_room { refuse("This browser has no room for those cases.") }
}

fn refuse(why: Str) { toasts.show("{why} Nothing was imported.", kind: :error) }
