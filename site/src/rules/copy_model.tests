// Random sessions, beside a model that knows only what was on the paper.
import random
import ./cases { Case, Details, Step }
import ./helpers { today }
import ./letters
import ./office { Office }
import ./pace { Outlook }
import ./permission { AgencyId, Permission }

const people: List<Text> = ["Ann", "Bo", "Cy"]

// A case's contact never changes, so the model knows people by that. Cy is only in the list.
fn board_of(agencies: [Text], names: [Text]) -> Office {
  var books = Office()
  for name in agencies { _ = books.add_agency(name, name, lists_others: true) }
  for name in names {
    id = books.open_case(
      Details { name, matter: "Visa", opened: today - 100, contact: name },
      today,
    )
    agency = tax_on(books)
    books.apply(id, :permit(Permission { agencies: [agency], signed: today - 100 }), today)
    books.apply(id, :ask(agency, if name == "Cy" { today } else { today - 100 }, ""), today)
  }

  books
}

fn tax_on(books: Office) -> AgencyId {
  books.agencies.first_where(it => it.name == "TAX")?.id else panic("it's never removed")
}

type Edit = rename | withdraw | permit | ask | answer | take_back_answer | remove | close | reopen

// No two inquiries of a case are sent on the same day.
fn edit_case(edit books: Office, case: Case, change: Edit, number: Int) {
  agency = tax_on(books)
  step: Step = match change {
    :rename => {
      is_renamed = case.details.name != case.details.contact
      :revise(Details {
        ..case.details,
        name: if is_renamed { case.details.contact } else { "Lee" },
      })
    }
    :withdraw => :withdraw_permission
    :permit => :permit(Permission { agencies: [agency], signed: today - 100 })
    :ask => :ask(agency, today - 99 + number, "")
    :answer => :answer(agency, today, "")
    :close => :close(today, "")
    :reopen => :reopen
    :take_back_answer => return books.correct(case.id, 0, :take_back_answer)
    :remove => return books.correct(case.id, 0, :remove)
  }

  books.apply(case.id, step, today)
}

// A paper that has been marked or discarded names nobody, but keeps its number.
data Paper { number: Int = -1, named: List<Text> = [], numbered: List<(Text, Int)> = [] }

fn print_letter(edit books: Office, number: Int) -> Paper {
  letter = letters.draft(books, tax_on(books), Outlook(books, today))
  letters.record_copying(edit books, letter)
  numbered = letter.items.map(it => (whose(books, it.case_id), Int(it.sent)))
  named = numbered.map(it => it.0) + letter.others.map(it => whose(books, it.case_id))
  Paper { number, named, numbered }
}

fn whose(books: Office, id: Int) -> Text {
  books.case(id)?.details.contact else panic("it's there")
}

fn check(take books: Office, paper: Paper) {
  for case in books.cases {
    for inquiry in case.inquiries {
      if inquiry.is_numbered_in_copy {
        expect paper.numbered.has((case.details.contact, inquiry.sent))
      }
    }
  }

  for id in books.cases.map(case => case.id) { books.apply(id, :withdraw_permission, today) }
  on_paper =
    books.cases.filter(it => paper.named.has(it.details.contact)).map(it => it.details.name)
  for agency in books.agencies {
    expect letters.uncovered_in_copy(books, agency.id, today)
      == if agency.name == "TAX" { on_paper } else { [] }
  }
}

type Move = change | print | mark | discard | back_up | restore | restore_from_home | undo | redo

data Snapshot { books: Office, paper: Paper, is_restore: Bool }

fn go_back(
  edit books: Office,
  edit paper: Paper,
  edit from: List<Snapshot>,
  edit to: List<Snapshot>,
) {
  snapshot = from.pop() else return
  to.push(Snapshot { books, paper, is_restore: snapshot.is_restore })
  books.go_back_to(snapshot.books, if snapshot.is_restore { :by_name } else { :by_id })
  if snapshot.paper.number == paper.number { paper = snapshot.paper }
}

test "a copy names everyone on the paper and nobody else, and numbers only what the paper did" (
  seed: u32,
) {
  at_home = board_of(["TAX", "PEN"], people.reversed())
  var rng = random.new(seed), books = board_of(["PEN", "TAX"], people), paper = Paper {}
  var backup = copy books, past = List<Snapshot>(), future = List<Snapshot>()
  for number in 0..60 {
    check(books, paper)
    move = if rng.chance(0.3) { Move.change } else { Move.all[rng.below(Move.all.size)] }
    before = Snapshot { books, paper, is_restore: move is :restore | :restore_from_home }

    // A restore can't match a case that has been renamed.
    is_renamed = books.cases.any(it => it.details.name != it.details.contact)
    match move {
      :change => {
        case = copy books.cases[rng.below(people.size)]
        edit_case(edit books, case, Edit.all[rng.below(Edit.all.size)], number) catch _ { continue }
      }
      :print => paper = print_letter(edit books, number)
      :mark | :discard => {
        if paper.named.is_empty() { continue }
        agency = tax_on(books)
        if move == :mark {
          letters.record_sending(edit books, agency, today)
        } else {
          books.discard_copy(agency)
        }

        paper = Paper { number: paper.number }
      }
      :back_up => if not is_renamed { backup = books }
      :restore | :restore_from_home => {
        if is_renamed { continue }
        books.restore(if move == :restore { backup } else { at_home }, [1, 2], today)
      }
      :undo => go_back(edit books, edit paper, edit past, edit future)
      :redo => go_back(edit books, edit paper, edit future, edit past)
    }

    if move is not (:print | :back_up | :undo | :redo) {
      past.push(before)
      future.clear()
    }
  }
}
