// Which of the board's cases and inquiries are the same as those of a board that replaces it (rules
// 18 and 22).
//
// Three keys know a case without its id, and all of them ignore capitals:
//
// - `Likeness`, here, is the name, matter and opening. It pairs a board's cases with a backup's.
// - `CaseKey`, in entry.stet, is the same three from a row that may lack some. It gathers a
//   spreadsheet's rows into cases.
// - `SkipKey`, in office/imports.stet, is just the name and opening. It's looser so that an import
//   skips a case whose matter has been reworded on the board.
import unicode
import ./cases { Case, CaseId }
import ./days { Day }
import ./inquiry { Inquiry }

// How a case or an agency is known on the other board. Only a restore can give one another id, so a
// restore goes `by_name`, as do its Undo and Redo. Those of any other change go `by_id`.
pub type Basis = by_id | by_name

// The board's `cases` that are the same as one of the other's. It `has_twins` if it's like some of
// them, but there are several such on either side, so there's no telling which is which.
pub data Match { cases: List<Case>, has_twins: Bool = false }

data Likeness { name: Text, matter: Text, opened: Day }

fn likeness(case: Case) -> Likeness {
  claim result.name == unicode.name_key(case.details.name)
  claim result.matter == unicode.name_key(case.details.matter)
  claim result.opened == case.details.opened

  Likeness {
    name: unicode.name_key(case.details.name),
    matter: unicode.name_key(case.details.matter),
    opened: case.details.opened,
  }
}

// A match for each of the other board's cases.
pub fn find(board: [Case], other: [Case], basis: Basis) -> List<Match> {
  proved require have_own_ids(board)
  claim result.size == other.size
  claim every at, theirs in other { is_match(result[at], board, other, theirs, basis) }

  match basis {
    :by_id => find_by_id(board, other)
    :by_name => find_by_name(board, other)
  }
}

fn find_by_name(board: [Case], backup: [Case]) -> List<Match> {
  proved require have_own_ids(board)
  claim result.size == backup.size
  claim every at, theirs in backup { is_match(result[at], board, backup, theirs, :by_name) }

  (on_board, in_backup) = (grouped(board), grouped(backup))
  backup.map(theirs => match_for(theirs, board, backup, on_board, in_backup))
}

fn find_by_id(board: [Case], other: [Case]) -> List<Match> {
  claim result.size == other.size
  claim every at, theirs in other {
    not result[at].has_twins
      and identical(result[at].cases, board.filter(mine => mine.id == theirs.id))
  }

  var groups = Map<CaseId, List<Case>>()
  for at, case in board {
    invariant every id: CaseId {
      group: [Case] = groups.get(id) else []
      identical(group, board[..at].filter(mine => mine.id == id))
    }

    groups.get_or_insert(case.id, []).push(case)
  }

  other.map(theirs => Match { cases: groups.get(theirs.id) else [] })
}

// Whether two inquiries to one agency, in cases that are the same, are one inquiry. In doubt they
// aren't, since marking a copy mustn't remind one that wasn't in it.
pub fn is_same_inquiry(
  mine: Case,
  first: Inquiry,
  theirs: Case,
  second: Inquiry,
  has_twins: Bool,
) -> Bool {
  if first.sent != second.sent { return false }
  if has_twins and (mine.id != theirs.id or first.reference != second.reference) { return false }
  (first.answer is none and second.answer is none)
    or (is_alone_on_its_day(first, mine) and is_alone_on_its_day(second, theirs))
}

fn is_alone_on_its_day(inquiry: Inquiry, case: Case) -> Bool {
  case.inquiries.count(it => it.agency == inquiry.agency and it.sent == inquiry.sent) == 1
}

type Groups = Map<Likeness, List<Case>>

fn grouped(all: [Case]) -> Groups {
  claim are_of(result, all)

  var groups: Groups = Map()
  for at, case in all {
    invariant are_of(groups, all[..at])

    groups.get_or_insert(likeness(case), []).push(case)
  }

  groups
}

fn match_for(
  theirs: Case,
  board: [Case],
  backup: [Case],
  on_board: Groups,
  in_backup: Groups,
) -> Match {
  proved require have_own_ids(board) and are_of(on_board, board) and are_of(in_backup, backup)
  claim is_match(result, board, backup, theirs, :by_name)

  wanted = likeness(theirs)
  var found: List<Case> = on_board.get(wanted) else []
  prove every mine in board {
    if likeness(mine) == wanted { found.any(it => identical(it, mine)) }
  }

  prove is_once_in_each(wanted, on_board, in_backup) == is_paired(wanted, board, backup)
  if is_once_in_each(wanted, on_board, in_backup) { return Match { cases: found } }
  has_twins = not found.is_empty()
  prove has_twins == is_twin(theirs, board, backup, :by_name)

  // Its matter or its opening may have been corrected since the backup.
  if board.first_where(case => case.id == theirs.id) is some(mine) {
    own = likeness(mine)
    prove is_once_in_each(own, on_board, in_backup) == is_paired(own, board, backup)
    prove every case in board {
      if case.id == theirs.id { identical(case, mine) }
    }

    if own != wanted and own.name == wanted.name and not is_once_in_each(own, on_board, in_backup) {
      found.push(mine)
    }
  }

  Match { cases: found, has_twins }
}

fn is_once_in_each(wanted: Likeness, on_board: Groups, in_backup: Groups) -> Bool {
  on_board.get(wanted)?.size == 1 and in_backup.get(wanted)?.size == 1
}

// The claims' own words for rule 22.

pub spec fn is_same_case(
  board: [Case],
  mine: Case,
  other: [Case],
  theirs: Case,
  basis: Basis,
) -> Bool {
  opaque
  if basis == :by_id { return mine.id == theirs.id }
  likeness(mine) == likeness(theirs)
    or (mine.id == theirs.id
      and likeness(mine).name == likeness(theirs).name
      and not is_paired(likeness(mine), board, other)
      and not is_paired(likeness(theirs), board, other))
}

// Just one case on the board has this likeness, and just one in the backup.
spec fn is_paired(wanted: Likeness, board: [Case], backup: [Case]) -> Bool {
  board.count(case => likeness(case) == wanted) == 1
    and backup.count(case => likeness(case) == wanted) == 1
}

pub spec fn is_twin(theirs: Case, board: [Case], other: [Case], basis: Basis) -> Bool {
  opaque
  basis == :by_name
    and board.any(it => likeness(it) == likeness(theirs))
    and not is_paired(likeness(theirs), board, other)
}

pub spec fn is_match(
  found: Match,
  board: [Case],
  other: [Case],
  theirs: Case,
  basis: Basis,
) -> Bool {
  opaque
  found.has_twins == is_twin(theirs, board, other, basis)
    and found.cases.all(mine => board.any(it => identical(it, mine)))
    and found.cases.all(mine => is_same_case(board, mine, other, theirs, basis))
    and every mine in board {
      if is_same_case(board, mine, other, theirs, basis) {
        found.cases.any(it => identical(it, mine))
      }
    }
}

spec fn are_of(groups: Groups, all: [Case]) -> Bool {
  every wanted: Likeness {
    group: [Case] = groups.get(wanted) else []
    identical(group, all.filter(case => likeness(case) == wanted))
      and group.size == all.count(case => likeness(case) == wanted)
  }
}

spec fn have_own_ids(all: [Case]) -> Bool {
  every later in 0..all.size {
    every earlier in 0..later { all[earlier].id != all[later].id }
  }
}
