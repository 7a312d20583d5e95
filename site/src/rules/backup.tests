import ./helpers {
  add, asked, named_in_copy, new_office, pensions, reminded_by_marking, tax, today,
}

fn busy_office() -> Office {
  var books = new_office()
  add(
    edit books,
    "Zoë \"Z\"",
    [asked(tax, 40), asked(pensions, 9), :remind(tax), :tell],
    hardship: today,
  )
  add(edit books, "Bo", [asked(tax, 40), :answer(tax, today, "Yes"), :close(today, "Done")])
  books
}

expect decode(encode(busy_office())) == busy_office()

test "a file that isn't a sound backup is refused" {
  text = encode(busy_office())
  expect decode("") is none and decode("\{}") is none and decode(text[..text.size - 1]) is none

  // These have an unlisted agency in two places, two inquiries waiting on one agency, and two cases
  // with one id.
  expect decode(text.replace(`"agencies":[1,2]`, `"agencies":[7]`)) is none
  expect decode(text.replace(`"agency":1`, `"agency":7`)) is none
  expect decode(text.replace(`"agency":1`, `"agency":2`)) is none
  expect decode(text.replace(`"id":2,"details"`, `"id":1,"details"`)) is none
}

// Ada is numbered in the tax office's copy, and Bo is in its list. So was Cy, whose inquiry has
// been removed. A saved board is written in the same way.
const with_unmarked_copy = `{"when_to_chase":{"agencies":[`
  + `{"id":1,"name":"Pensions Office","short_name":"PEN","liaison":"","lists_others":false},`
  + `{"id":2,"name":"Tax Office","short_name":"TAX","liaison":"","lists_others":true}],"cases":[`
  + `{"id":1,"details":{"name":"Ada","matter":"Ada's matter","opened":8205,"contact":"",`
  + `"notes":"A private note"},"permission":{"agencies":[1,2],"signed":8205},`
  + `"inquiries":[{"agency":2,"sent":8265,"reference":"","reminders":[],`
  + `"is_in_copy":true,"is_in_copy_list":false}]},`
  + `{"id":2,"details":{"name":"Bo","matter":"Bo's matter","opened":8205,"contact":"",`
  + `"notes":"A private note"},"permission":{"agencies":[1,2],"signed":8205},`
  + `"inquiries":[{"agency":2,"sent":8300,"reference":"","reminders":[],`
  + `"is_in_copy":false,"is_in_copy_list":true}]},`
  + `{"id":3,"details":{"name":"Cy","matter":"Cy's matter","opened":8205,"contact":"",`
  + `"notes":"A private note"},"permission":{"agencies":[1,2],"signed":8205},"also_named_in":[2]}],`
  + `"policy":{"fallback_days":30,"limit_days":90,"hardship_days":14,"rest_days":14,`
  + `"update_days":30},"sender":{"name":"","office":""},"next_agency_id":3,"next_case_id":4,`
  + `"last_sample_id":0,"times_copied":[[2,1]]}}`

test "a copy that's yet to be marked is read and written as it has been" {
  books = decode(with_unmarked_copy) else panic("it's readable")
  expect named_in_copy(books) == ["Ada", "Bo", "Cy"] and reminded_by_marking(books) == ["Ada"]
  expect encode(books) == with_unmarked_copy
}
