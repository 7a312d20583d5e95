// Which agencies a permission's form offers for what has been typed. Enter chooses the first.
import text_search
import ./office { Agency, is_same_name }
import ./permission { AgencyId }

pub fn for_typed(listed: [Agency], typed: Str, chosen: [AgencyId]) -> List<Agency> {
  named = listed
    .filter(agency => agency.goes_by(typed))
    .sorted_by(agency => not is_same_name(agency.short_name, typed))

  // The form hides an agency that's already chosen, and a near miss mustn't take its place.
  if named.any(agency => chosen.has(agency.id)) { return named }
  named + listed.filter(
    it => not it.goes_by(typed) and text_search.contains(label(it.name, it.short_name), typed)
  )
}

pub fn label(name: Str, short_name: Str) -> Text { "{name} ({short_name})" }

test "a short name goes ahead of a full one, and the rest keep their order" {
  listed = [
    Agency { id: 1, name: "Taxi Board", short_name: "TB" },
    Agency { id: 2, name: "Tax", short_name: "REV" },
    Agency { id: 3, name: "Mint", short_name: "MINT" },
    Agency { id: 4, name: "Syntax Office", short_name: "SO" },
    Agency { id: 5, name: "Treasury", short_name: "TAX" },
  ]
  expect for_typed(listed, "tax", []).map(it => it.id) == [5, 2, 1, 4]
  expect for_typed(listed, "", []) == listed
}
