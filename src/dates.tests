test "with slashes the day comes first, with or without its zeros" {
  text = each("2027-01-05", "05/01/2027", "5/1/2027", "5/01/2027", "05/1/2027")
  expect read(text) == Date { year: 2027, month: 1, day: 5 }
}

test "a day that the calendar doesn't have is refused" {
  expect read(each("29/02/2027", "2100-02-29", "31/4/2027", "01/13/2027", "0/1/2027")) is none
  expect read(each("2027-00-10", "0000-01-01", "1/1/0000")) is none
  expect read(each("29/02/2028", "2000-02-29", "0001-01-01", "31/12/9999")) is not none
}

test "a date in any other form is refused" {
  text = each(
    "",
    "5/1/27",
    "5/1/02027",
    "005/1/2027",
    "5/001/2027",
    "+5/1/2027",
    "5/1/+027",
    "5/ 1/2027",
    "/1/2027",
    "5/1",
    "5/1/2027/",
    "2027/01/05",
    "2027-1-5",
    "05-01-2027",
    "5.1.2027",
    "20270105",
    "46392",
    "2027-01-05 10:30",
    "2027-01-05T00:00:00Z",
  )
  expect read(text) is none
}

test "every day is read back from each of its forms" (date: Date) {
  year = Int(date.year).zero_pad(4)
  (month, day) = (Int(date.month), Int(date.day))
  text = each(
    "{year}-{month.zero_pad(2)}-{day.zero_pad(2)}",
    "{day.zero_pad(2)}/{month.zero_pad(2)}/{year}",
    "{day}/{month}/{year}",
  )
  expect read(text) == if date.year == 0 { none } else { date }
}
