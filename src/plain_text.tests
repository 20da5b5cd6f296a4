import ./marks { strike_mark }
import ./messages { html_table }

test "flowed lines are joined, apart from quotations and a signature's dashes" {
  expect from_flowed("die \r\nV12\r\n  indented \n> old \nnew\n-- \nAnn", false)
    == "die V12\n indented \n> old \nnew\n-- \nAnn\n"
  expect from_flowed("angle 1 \n20,  \ndie V12", true) == "angle 120, die V12\n"
}

test "a page's lines are those that its reader sees" {
  expect from_html(
    "<style>p \{}</style><div><b>Part:</b>\n  A&amp;B</div><div>9<i>0</i><br>x</div>"
  ) == "Part: A&B\n90\nx\n"
  expect from_html("<p>a</p>\n<p>b</p><pre>c  d\ne</pre>") == "a\n\nb\n\nc  d\ne\n"
  expect from_html("a<blockquote>b<br>c</blockquote></blockquote>d") == "a\n> b\n> c\nd\n"
}

test "a row of data is one line, even inside a table that's only for layout" {
  row = "<tr>\n<td><p>&nbsp;</p></td> <td><p>90</p></td><td>25<br>mm<th>2</tr>"
  expect from_html("<table><tr><td>a<br>b<table>{row}{row}</table>c</td></tr></table>")
    == "a\nb\n\t90\t25 mm\t2\n\t90\t25 mm\t2\nc\n"
  expect from_html("<tr><td><p>Lid</p><td><p>90</p><td><td><td></tr>") == "Lid\t90\t\t\t\n"
}

fn with_tildes(page: Str) -> Text { from_html(page).replace(strike_mark, "~") }

test "a value that's struck out is marked" {
  expect with_tildes(each("<s>1</s>2", `<span style="text-decoration: line-through">1</span>2`))
    == "~12\n"
}

test "any way of striking a value out marks it" {
  sheet = "<style><!--\n.old \{ text-decoration: line-through }\n--></style>"
  expect with_tildes(
    each(
      "<del>1</del>2",
      "<STRIKE><b>1</b></STRIKE>2",
      `<font style="TEXT-DECORATION: LINE-THROUGH">1</font>2`,
      "{sheet}<span class='new old'>1</span><span class=new>2</span>",
    )
  ) == "~12\n"
}

test "each line, cell and value under one strike is marked" {
  style = "style=text-decoration:line-through"
  expect with_tildes(
    each(
      "<s>a<br>b</s><br>c",
      "<div {style}><div>a</div><div>b</div></div>c",
      "<div><s>a</div><div>b</s></div>c",
      "<pre><s>a\nb</s>\nc</pre>",
      "<li {style}>a<li {style}>b<li>c",
    )
  ) == "~a\n~b\nc\n"
  expect with_tildes("<table><tr {style}><td>a<td><p>b<td>c<tr><td>d<td {style}>e<td>f</table>")
    == "~a\t~b\t~c\nd\t~e\tf\n"
  expect with_tildes("<pre><s>1,Lid top;90|25\t2  P1</s></pre>") == "~1,~Lid top;~90|~25\t~2  ~P1\n"
}

test "a strike marks nothing outside it" {
  expect with_tildes("<tr><td><s>a</td><td>b</td></s></i><td>c</tr>") == "~a\tb\tc\n"
  expect with_tildes("a<s></s><s>&nbsp;</s><img style=text-decoration:line-through>b")
    == "a\u{a0}b\n"
}

test "hidden text is marked as struck-out text is" {
  hiding = each("hidden", "style='Display: none'", "hidden style=display:block")
  expect with_tildes("<div {hiding}>a<p>b</div>c") == with_tildes("<div><s>a<p>b</s></div>c")
}

test "a raised digit is marked only where it would join a number" {
  expect with_tildes("15<sup>00</sup> 1<sup>2</sup>3<sup>4</sup>") == "15~00 1~23~4\n"
  expect with_tildes("5<sup>th</sup> m<sup>2</sup> 1 <sup>2</sup> 1<sup></sup>2<br><sup>3</sup>")
    == "5th m2 1 2 12\n3\n"
}

test "each row of an order list is one line, however narrow it is" {
  rows: List<Text> =
    each(["Part,Qty", "Lid,250", "Clip,"], ["Qty,Note,Part", "250,,Lid"], ["Qty,250"])
  expect from_html(html_table(rows, :paragraphs)) == rows.join("\n").replace(",", "\t") + "\n"
}

test "a table below an order list keeps its lines" {
  layout = html_table(["a<br>b,c"], :paragraphs)
  expect from_html(html_table(["Part,Qty"], :paragraphs) + layout)
    == "Part\tQty\n{from_html(layout)}"
}
