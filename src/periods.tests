fn respelled(text: Str) -> Text? { Time.read(text).map(read => "{read}") }

expect Time.read("1970-01-01T00:01:00Z") == Time { second: 60 }
expect respelled("2027-01-06T10:00:00.000+01:00") == "2027-01-06T09:00:00Z"
expect respelled("2027-01-06T09:00:00.5Z") is none
expect respelled("2027-01-06") is none
expect respelled("9999-12-31T23:59:59-01:00") is none

test "every time reads back from its text" (original: Time) {
  expect Time.read("{original}") == original
}

fn overlap(start: Second, end: Second?) -> Period? {
  Period { from: 10, to: 20 }.overlap(Time { second: start }, end.map(second => Time { second }))
}

expect overlap(0, none) == Period { from: 10, to: 20 }
expect overlap(12, 30) == Period { from: 12, to: 20 }
expect overlap(0, 11) == Period { from: 10, to: 11 }
expect overlap(0, 10) is none
expect overlap(20, none) is none
expect overlap(15, 12) is none
