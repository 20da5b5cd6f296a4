test "a reply's subject begins with Re:" {
  expect is_reply(each("Re: Covers", "RE:Covers", "re:", "rE: FW: Covers"))
  expect not is_reply(each("", "FW: Re: Covers", "Regarding: Covers", "Re Covers", "AW: Covers"))
}

test "earlier mail begins at the first of its marks" {
  start = each("-----Original Message-----", " From: Ann\rSent: Monday")
  expect split("Hello\n{start}\nHi\n-----Original Message-----\nFrom: Bo\nSent: Friday").0
    == "Hello"
}

test "a line that only resembles a mark begins no earlier mail" {
  body = each(
    "From: Ann\n\nSent: Monday",
    "From: Ann\nTo: Quotes\nSent: Monday",
    "Sent: Monday\nFrom: Ann",
    "See the -----Original Message-----",
    "> -----Original Message-----\n> From: Ann\n> Sent: Monday",
  )

  expect split(body) == (body, none)
}

test "a header that looks like a bend isn't a list" {
  header = "From: Ann\nSent: Monday\nTo: a1; a2; a3; a4\nSubject: Angle brackets, thickness 2"
  expect split(header).1?.has_list == false
}

test "a table that has lost its columns is still a list" {
  table_text = each(
    "part angle flange thickness punch die\nFoot 90 60 4 P3 V32",
    "angle flange punch die\n90 60 P3 V32",
    "Foot\n\n90\n\n60\n\n4\n\nP3\n\nV32",
    "part die punch thickness flange angle\nFoot V32 P3 4 60 90",
  )
  expect split("-----Original Message-----\n{table_text}").1?.has_list == true
}

test "price breaks aren't a list" {
  expect split("-----Original Message-----\nPart: Lid\nQty: 10, 25, 50, 100, 250").1?.has_list
    == false
}
