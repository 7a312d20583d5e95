// The form that adds an agency, or edits one.
import unicode
import ../desk
import ../prompts
import ../rules/office { Agency }
import ./form_parts { FormDialog, SideBySide }

pub view AgencyForm(agency: Agency?) {
  var name = agency?.name else ""
  var short_name = agency?.short_name else ""
  var liaison = agency?.liaison else ""
  var lists_others = agency?.lists_others else false

  fn save() {
    (full, short) = (Text(unicode.trim(@name)), Text(unicode.trim(@short_name)))
    (addressee, is_ticked) = (Text(unicode.trim(@liaison)), @lists_others)
    if full.is_empty() or short.is_empty() { return prompts.refuse("Enter both of its names.") }
    if desk.books.has_namesake(full, short, agency?.id) {
      return prompts.refuse("Another agency already has that name.")
    }

    if agency is some(existing) {
      revised = Agency {
        id: existing.id,
        name: full,
        short_name: short,
        liaison: addressee,
        lists_others: is_ticked,
      }

      prompts.attempt("Saved {short}.", (books, _) => {
        books.check_agency(existing)
        books.revise_agency(revised)
      })
    } else {
      prompts.attempt(
        "Added {short}.",
        (books, _) => _ =
          books.add_agency(full, short, liaison: addressee, lists_others: is_ticked),
      )
    }
  }

  <FormDialog
    title={if agency is none { "Add an agency" } else { "Edit the agency" }}
    accept="Save"
    on.accept={save()}
  >
    <label>"Full name" <input autocomplete="off" value={edit @name}/></label>
    <SideBySide>
      <label>
        "Short name" <input autocomplete="off" maxlength="12" value={edit @short_name}/>
      </label>
      <label>
        "Address letters to"
        <input placeholder="Congressional Liaison" autocomplete="off" value={edit @liaison}/>
      </label>
    </SideBySide>
    <label>
      <input type="checkbox" checked={edit @lists_others}/>
      "List our other waiting inquiries in its letter"
    </label>
    if agency is some(existing) { <Removal agency={existing}/> }
  </FormDialog>
}

view Removal(agency: Agency) {
  fn remove() {
    seen = copy agency
    prompts.attempt("Removed {agency.short_name}.", (books, _) => {
      books.check_agency(seen)
      books.remove_agency(seen.id)
    })
  }

  if desk.books.uses_agency(agency.id) {
    <p class="muted">
      "Its permissions and reply times stay with it if it's renamed. For a different office, add an agency."
    </p>
  } else {
    <div>
      <button type="button" class="small danger" on.click={remove()}>"Remove this agency"</button>
    </div>
  }
}
