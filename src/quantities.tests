test "a quantity is a whole number of pieces, with or without a unit" {
  expect read("250{each("", " pcs", "pcs", " Pieces", " each", " OFF")}") == :breaks([250])
  expect read("1") == :breaks([1]) and read("1000000") == :breaks([1_000_000])
}

test "any price breaks read back as they were written" (breaks: Breaks) {
  numbers = breaks.map(pieces => "{pieces}").join(each("/", " / ", "/  ", ", "))
  expect read(numbers + each("", " pcs")) == :breaks(breaks)
}

test "any other quantity is unreadable" {
  text = each(
    each("", "0", "1000001", "99999999999999999999999", "-5", "+5", "2.5", "1e3", "٥", "TBC"),
    each("50,100", "1, 000", "1 000", "10-20", "10/", "/10", "10//20", "10, ", "10 , 20", "10/0"),
    each("1/2/3/4/5/6/7/8/9", "pcs", "5 sets", "5 pcs each", "5 pcs/10 pcs", "5, pcs", "~5"),
  )

  expect read(text) == :unreadable(text)
}

test "a name may end in a quantity, but not in just any number" {
  expect could_end_name(each("Lid x250", "Lid x 250", "BOX X 2", "Lid\tx250"))
  expect not could_end_name(
    each("Box 250", "Box250", "Plate 10x250", "Lid x", "Lid x 2 mm", "x250")
  )
}
