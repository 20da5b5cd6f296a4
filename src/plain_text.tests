test "flowed lines are joined, apart from quotations and a signature's dashes" {
  expect from_flowed("die \r\nV12\r\n  indented \n> old \nnew\n-- \nAnn", false)
    == "die V12\n indented \n> old \nnew\n-- \nAnn\n"
  expect from_flowed("angle 1 \n20,  \ndie V12", true) == "angle 120, die V12\n"
}

test "a page's lines are those that its reader sees" {
  expect from_html(
    "<style>p \{}</style><div><b>Part:</b>\n  A&amp;B</div><div>9<i>0</i><br>x</div>"
  ) == "Part: A&B\n90\nx\n"
  expect from_html("<p>a</p>\n<p>b</p><pre>c  d\ne</pre>") == "a\n\nb\n\nc  d\ne\n"
  expect from_html("a<blockquote>b<br>c</blockquote></blockquote>d") == "a\n> b\n> c\nd\n"
}

test "a row of data is one line, even inside a table that's only for layout" {
  row = "<tr>\n<td><p>&nbsp;</p></td> <td><p>90</p></td><td>25<br>mm<th>2</tr>"
  expect from_html("<table><tr><td>a<br>b<table>{row}{row}</table>c</td></tr></table>")
    == "a\nb\n\t90\t25 mm\t2\n\t90\t25 mm\t2\nc\n"
  expect from_html("<tr><td><p>Lid</p><td><p>90</p><td><td><td></tr>") == "Lid\t90\t\t\t\n"
}

test "a value that's struck out is marked" {
  expect from_html(each("<s>1</s>2", `<span style="text-decoration: line-through">1</span>2`))
    == "~12\n"
}
