// Which cards the board shows.
import text_search
import ./attention
import ./cases { Case }
import ./pace { Outlook }
import ./permission { AgencyId }

pub type Focus = open | late | hardship

// The words that follow a count of such cases.
pub fn Focus.label(self, count: Int) -> Text {
  match self {
    :open => if count == 1 { "Open case" } else { "Open cases" }
    :late => "Unusually late"
    :hardship => "Near a hardship date"
  }
}

pub fn Focus.counts(self, case: Case, outlook: Outlook) -> Bool {
  match self {
    :open => case.is_open()
    :late => attention.is_late(case, outlook)
    :hardship => attention.hardship_in(case, outlook) is not none
  }
}

pub data Filter { search: Text = "", agency: AgencyId? = none, focus: Focus? = none }

pub fn Filter.is_on(self) -> Bool {
  not @search.is_blank() or @agency is not none or @focus is not none
}

pub fn Filter.shows(self, case: Case, outlook: Outlook) -> Bool {
  if @focus is some(focus) and not focus.counts(case, outlook) { return false }
  if @agency is some(agency) and not case.involves(agency) { return false }
  @search.words().list().all(word => mentions(case, word))
}

fn mentions(case: Case, word: Str) -> Bool {
  text_search.contains(case.details.name, word)
    or text_search.contains(case.details.matter, word)
    or text_search.contains(case.details.contact, word)
    or case.inquiries.any(inquiry => text_search.contains(inquiry.reference, word))
}
