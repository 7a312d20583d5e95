// What a restore does to the permissions on the board.
import ../helpers { add, new_office, pensions, tax, today }

// The permission is recorded on the day that it's signed, which a wrong clock can put after today.
fn ada_with(given: Permission?) -> Office {
  var books = new_office()
  id = add(edit books, "Ada", [:withdraw_permission])
  if given is some(it) { books.apply(id, :permit(it), it.signed) }
  books
}

fn restored(take board: Office, backup: Office) -> Permission? {
  board.restore(backup, [], today)
  board.cases[0].permission
}

// Every kind of permission, with dates on either side of today.
fn permissions() -> List<Permission?> {
  var all: List<Permission?> = [none]
  choices: List<List<Int>> = [[pensions], [tax], [pensions, tax]]
  for agencies in choices {
    for signed in today - 1..=today + 1 {
      all.push(Permission { agencies, signed })
      for last_day in signed..=today + 1 { all.push(Permission { agencies, signed, last_day }) }
    }
  }

  all
}

test "whatever the two permissions, a restore lists what would be gained, and keeps what both allow" {
  for mine in permissions() {
    for theirs in permissions() {
      (board, backup) = (ada_with(mine), ada_with(theirs))
      (was, offered) = (board.cases[0], backup.cases[0])
      gained = [pensions, tax].filter(
        agency => [today, today + 1, today + 2].any(
          day => offered.may_contact(agency, day) and not was.may_contact(agency, day)
        )
      )
      expect board.widenings(backup, today).flat_map(row => row.agencies) == gained

      kept = restored(board, backup)
      if gained.is_empty() {
        expect kept == theirs
        continue
      }

      on_both = (mine?.agencies else []).filter(agency => (theirs?.agencies else []).has(agency))
      expect kept?.agencies == if on_both.is_empty() { none } else { some(on_both) }
      for agency in [pensions, tax] {
        for day in today - 2..=today + 2 {
          expect (kept?.covers(agency, day) else false)
            == (was.may_contact(agency, day) and offered.may_contact(agency, day))
        }
      }
    }
  }
}

test "a case that has been renamed, or whose id is now someone else's, comes back as the backup has it" {
  given = Permission { agencies: [tax], signed: today - 100 }
  var board = new_office()
  add(edit board, "Ada Lovelace", [:withdraw_permission])
  expect board.widenings(ada_with(given), today).is_empty()
  expect restored(board, ada_with(given)) == given
}

test "a permission for one agency doesn't pass to another that has its id in the backup" {
  given = Permission { agencies: [3], signed: today - 100 }
  var board = ada_with(none), backup = ada_with(none)
  _ = board.add_agency("Post Office", "POST")
  _ = backup.add_agency("Mint", "MINT")
  board.apply(1, :permit(given), today)
  backup.apply(1, :permit(given), today)
  expect board.widenings(backup, today).map(row => row.agencies) == [[3]]
  expect restored(board, backup) is none

  // The Post Office is still the Post Office under another id.
  post = Permission { agencies: [backup.add_agency("Post Office", "POST")], signed: today - 100 }
  backup.apply(1, :permit(post), today)
  expect board.widenings(backup, today).is_empty() and restored(board, backup) == post
}

test "an agency that has had one of its names corrected keeps its permissions through a restore" {
  given = Permission { agencies: [tax], signed: today - 100 }
  var board = ada_with(given)
  (name, short_name) = each(("Revenue Office", "TAX"), ("Tax Office", "REV"))
  board.revise_agency(Agency { id: tax, name, short_name })
  expect board.widenings(ada_with(given), today).is_empty()
  expect restored(board, ada_with(given)) == given
}

// There are few values of each, so that cases are often alike, on one board or across two.
type Person = ann | bo
type Matter = visa | refund

data Card {
  person: Person,
  matter: Matter,
  is_older: Bool,
  has_capitals: Bool,
  covers_pensions: Bool,
  covers_tax: Bool,
}

type Cards = List<Card> where it.size <= 5

fn Card.agencies(self) -> List<AgencyId> {
  [pensions, tax].filter(agency => if agency == tax { @covers_tax } else { @covers_pensions })
}

fn Card.is_like(self, other: Card) -> Bool {
  (@person, @matter, @is_older) == (other.person, other.matter, other.is_older)
}

fn board_of(cards: [Card]) -> Office {
  var books = new_office()
  for card in cards {
    words = [card.person.name, card.matter.name].map(word => if card.has_capitals {
      word.upper_ascii()
    } else {
      Text(word)
    })

    opened = if card.is_older { today - 101 } else { today - 100 }
    id = books.open_case(Details { name: words[0], matter: words[1], opened }, today)
    given = Permission { agencies: card.agencies(), signed: today - 100 }
    if not given.agencies.is_empty() { books.apply(id, :permit(given), today) }
  }

  books
}

test "whatever the two boards, a restored case keeps just what the same case allowed" (
  mine: Cards,
  theirs: Cards,
) {
  paired = mine.filter(
    card => mine.count(it => it.is_like(card)) == 1 and theirs.count(it => it.is_like(card)) == 1
  )
  var books = board_of(mine)
  listed = books.widenings(board_of(theirs), today).map(row => row.case_id)
  books.restore(board_of(theirs), [], today)
  for at, card in theirs {
    var same = mine.filter(it => it.is_like(card))
    if mine.get(at) is some(other) and other.person == card.person {
      if not paired.any(it => it.is_like(card) or it.is_like(other)) { same.push(other) }
    }

    kept = card.agencies().filter(agency => same.all(it => it.agencies().has(agency)))
    expect (books.cases[at].permission?.agencies else []) == kept
    expect listed.has(at + 1) == (kept != card.agencies())
  }
}
