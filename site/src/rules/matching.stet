// Which cases on the board are the same as a backup's (rule 18).
import unicode
import ./cases { Case }
import ./days { Day }

// The board's `cases` that are the same as one of the backup's. It `has_twins` if it's like some of
// them, but there are several such on either side, so there's no telling which is which.
pub data Match { cases: List<Case>, has_twins: Bool = false }

data Likeness { name: Text, matter: Text, opened: Day }

fn likeness(case: Case) -> Likeness {
  claim result.name == unicode.name_key(case.details.name)
  claim result.matter == unicode.name_key(case.details.matter)
  claim result.opened == case.details.opened

  Likeness {
    name: unicode.name_key(case.details.name),
    matter: unicode.name_key(case.details.matter),
    opened: case.details.opened,
  }
}

// A match for each of the backup's cases.
pub fn across_restore(board: [Case], backup: [Case]) -> List<Match> {
  proved require have_own_ids(board)
  claim result.size == backup.size
  claim every at, theirs in backup { is_match(result[at], board, backup, theirs) }

  (on_board, in_backup) = (grouped(board), grouped(backup))
  backup.map(theirs => match_for(theirs, board, backup, on_board, in_backup))
}

type Groups = Map<Likeness, List<Case>>

fn grouped(all: [Case]) -> Groups {
  claim are_of(result, all)

  var groups: Groups = Map()
  for at, case in all {
    invariant are_of(groups, all[..at])

    groups.get_or_insert(likeness(case), []).push(case)
  }

  groups
}

fn match_for(
  theirs: Case,
  board: [Case],
  backup: [Case],
  on_board: Groups,
  in_backup: Groups,
) -> Match {
  proved require have_own_ids(board) and are_of(on_board, board) and are_of(in_backup, backup)
  claim is_match(result, board, backup, theirs)

  wanted = likeness(theirs)
  var found: List<Case> = on_board.get(wanted) else []
  if is_once_in_each(wanted, on_board, in_backup) { return Match { cases: found } }
  has_twins = not found.is_empty()

  // Its matter or its opening may have been corrected since the backup.
  if board.first_where(case => case.id == theirs.id) is some(mine) {
    own = likeness(mine)
    if own != wanted and own.name == wanted.name and not is_once_in_each(own, on_board, in_backup) {
      found.push(mine)
    }
  }

  Match { cases: found, has_twins }
}

fn is_once_in_each(wanted: Likeness, on_board: Groups, in_backup: Groups) -> Bool {
  on_board.get(wanted)?.size == 1 and in_backup.get(wanted)?.size == 1
}

// The claims' own words for rule 18.

pub spec fn is_same_case(board: [Case], mine: Case, backup: [Case], theirs: Case) -> Bool {
  opaque
  likeness(mine) == likeness(theirs)
    or (mine.id == theirs.id
      and likeness(mine).name == likeness(theirs).name
      and not is_paired(mine, board, backup)
      and not is_paired(theirs, board, backup))
}

// Just one case on the board is like this one, and just one in the backup.
spec fn is_paired(case: Case, board: [Case], backup: [Case]) -> Bool {
  board.count(it => likeness(it) == likeness(case)) == 1
    and backup.count(it => likeness(it) == likeness(case)) == 1
}

pub spec fn is_match(found: Match, board: [Case], backup: [Case], theirs: Case) -> Bool {
  opaque
  found.cases.all(mine => board.any(it => identical(it, mine)))
    and found.cases.all(mine => is_same_case(board, mine, backup, theirs))
    and every mine in board {
      if is_same_case(board, mine, backup, theirs) { found.cases.any(it => identical(it, mine)) }
    }
}

spec fn are_of(groups: Groups, all: [Case]) -> Bool {
  every wanted: Likeness {
    group: [Case] = groups.get(wanted) else []
    identical(group, all.filter(case => likeness(case) == wanted))
  }
}

spec fn have_own_ids(all: [Case]) -> Bool {
  every later in 0..all.size {
    every earlier in 0..later { all[earlier].id != all[later].id }
  }
}
