// Which of a spreadsheet's cases are skipped, and putting the rest on the board.
part of office

pub data Sifted { added: List<Case>, skipped: List<Case> }

// A case is skipped if one of the caseworker's own has its name and was opened on the same day.
pub fn Office.sift(self, offered: [Case]) -> Sifted {
  claim result.added
    == offered.filter(case => not has_own(self, case.details.name, case.details.opened))
  claim result.skipped
    == offered.filter(case => has_own(self, case.details.name, case.details.opened))

  var taken = Set<SkipKey>()
  for at, mine in @cases {
    invariant every key: SkipKey {
      taken.has(key) == @cases[..at].any(
        it => it.id > @last_sample_id
          and folded(it.details.name) == key.name
          and it.details.opened == key.opened
      )
    }

    if mine.id > @last_sample_id { taken.add(skip_key(mine.details)) }
  }

  Sifted {
    added: offered.filter(case => not taken.has(skip_key(case.details))),
    skipped: offered.filter(case => taken.has(skip_key(case.details))),
  }
}

// It leaves out the matter, which she may have reworded since the last import. A row that then came
// in again could bring back a permission that has been withdrawn. matching.stet compares the keys.
data SkipKey { name: Text, opened: Day }

fn skip_key(details: Details) -> SkipKey {
  claim result.name == folded(details.name) and result.opened == details.opened

  SkipKey { name: unicode.name_key(details.name), opened: details.opened }
}

pub data NothingToAdd {}

pub fn Office.import_cases(edit self, offered: [Case]) {
  proved require are_listed(offered, @agencies)

  spec own = own_cases(old self)
  spec new = offered.filter(case => not has_own(old self, case.details.name, case.details.opened))
  claim succeeds == not new.is_empty()
  claim if fails { identical(self, old self) }
  claim identical(self, Office { ..old self, cases: @cases, next_case_id: @next_case_id })

  // Her own cases stay as they were, the new ones follow them, and no sample is left.
  claim if succeeds {
    @cases.size == own.size + new.size and @cases[..own.size] == own
  }

  claim every at, case in new {
    @cases[own.size + at] == case.with_id(@cases[own.size + at].id)
  }

  claim if succeeds { not @has_samples() }

  // Offering the same cases again would add nothing.
  claim every case in offered { has_own(self, case.details.name, case.details.opened) }

  added = @sift(offered).added
  if added.is_empty() { fail NothingToAdd {} }
  @clear_samples()

  // Only a board that was edited by hand can have a sample's id still to give out.
  @next_case_id = max(@next_case_id, @last_sample_id + 1)
  for case in added {
    @cases.push(case.with_id(@next_case_id))
    @next_case_id += 1
  }
}

// The claims' own words for the cases that an import leaves alone.

pub spec fn own_cases(books: Office) -> [Case] {
  books.cases.filter(case => case.id > books.last_sample_id)
}

// One of the caseworker's own cases has this name, in any capitals, and was opened on this day.
pub spec fn has_own(books: Office, name: Str, opened: Day?) -> Bool {
  any mine in books.cases {
    mine.id > books.last_sample_id
      and folded(mine.details.name) == folded(name)
      and mine.details.opened == opened
  }
}

// The name without its capitals.
pub spec fn folded(name: Str) -> [u8] {
  opaque
  unicode.name_key(name)
}
