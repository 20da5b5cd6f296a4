test "a quantity's line has its label, and then a colon or a number" {
  expect written_in(each("Qty: 250", "QUANTITY 250", "quantities:250", "Qty250", "Qty : 250"))
    == "250"
  expect written_in(each("- Qty: 250", "*Qty:* *250*", "Qty:,250,,,", "Qty\t250", "| Qty | 250 |"))
    == "250"
  expect written_in("Qty: TBC") == "TBC" and written_in("Qty:") == ""
  expect written_in("Qty: 10, 25,") == "10, 25," and written_in("Qty: 2*50") == "2*50"
  expect written_in(each("Qty", "Quantity is 250", "Qtys: 250", "The qty: 250", "Qty = 250"))
    is none
}
