// The file that a board is backed up to.
import json { Json }
import ./office { Office }

// The one field has no default, so some other JSON file can't pass for an empty board.
data Backup { when_to_chase: Office }
Backup is Json { is_saved = true }

pub fn encode(books: Office) -> Text {
  // A backup reads back as the board that it was made from.
  claim if office.lists_every_agency(books) { decode(result) == books }

  json.encode(Backup { when_to_chase: books })
}

pub fn decode(text: Str) -> Office? {
  claim if result is some(books) { office.lists_every_agency(books) }

  books = (try json.try_decode<Backup>(text)).when_to_chase

  // An inquiry to an agency that isn't listed would never be in any letter.
  named = books.cases.flat_map(
    case => (case.permission?.agencies else []) + case.inquiries.map(it => it.agency)
  )
  if named.all(id => books.agency(id) is not none) { books } else { none }
}
