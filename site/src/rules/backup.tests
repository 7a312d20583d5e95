import ./helpers { add, asked, new_office, pensions, tax, today }

fn busy_office() -> Office {
  var books = new_office()
  add(
    edit books,
    "Zoë \"Z\"",
    [asked(tax, 40), asked(pensions, 9), :remind(tax), :tell],
    hardship: today,
  )
  add(edit books, "Bo", [asked(tax, 40), :answer(tax, today, "Yes"), :close(today, "Done")])
  books
}

expect decode(encode(busy_office())) == busy_office()

test "a file that isn't a sound backup is refused" {
  text = encode(busy_office())
  expect decode("") is none and decode("\{}") is none and decode(text[..text.size - 1]) is none

  // These have an unlisted agency in two places, two inquiries waiting on one agency, and two cases
  // with one id.
  expect decode(text.replace(`"agencies":[1,2]`, `"agencies":[7]`)) is none
  expect decode(text.replace(`"agency":1`, `"agency":7`)) is none
  expect decode(text.replace(`"agency":1`, `"agency":2`)) is none
  expect decode(text.replace(`"id":2,"details"`, `"id":1,"details"`)) is none
}
