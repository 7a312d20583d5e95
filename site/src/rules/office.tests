import ./helpers { add, asked, copy_letter, new_office, tax, today }
import ./permission { Permission }

test "no permission is left naming an agency that has been removed" {
  var books = new_office()
  id = add(edit books, "Ada", [])
  expect books.remove_agency(tax) fails :agency_in_use

  post = books.add_agency("Post Office", "POST")
  books.remove_agency(post)
  step = Step.permit(Permission { agencies: [post], signed: today })
  expect books.apply(id, step, today) fails :changed_elsewhere
  expect books.add_agency("Mint", "MINT") != post
}

test "an agency can't be removed while its copy names someone" {
  var books = new_office()
  id = add(edit books, "Ada", [asked(tax, 40)])
  copy_letter(edit books)
  books.apply(id, :withdraw_permission, today)
  books.correct(id, 0, :remove)
  expect books.remove_agency(tax) fails :agency_in_use
}
