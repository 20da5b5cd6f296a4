// Numbers in a quantity's title, as a price grid has them.
import server/scenarios
import ./drawn_tables { Kind, Rows, as_text, cells_of, joined, row_names }
import ./expected { heading, light_group, many_lids, times_of, unread_numbers, untimed }
import ./mail
import ./main { expect_quotes, with_tool }
import ./messages { csv, divs, html, html_table, message, multipart, plain, two_versions }
import ./samples { lid_list, right, titles }

// A column of a price grid. "@" stands for its number.
table GridTitle | is_quantity: Bool | text: Str {
  bare          | true              | "Qty"
  with_unit     | true              | "Qty (pcs)"
  numbered      | true              | "Qty @"
  joined        | true              | "QUANTITY@"
  bracketed     | true              | "Qty (@ pcs)"
  unit_first    | true              | "Quantities [each] #@"
  bold          | true              | "*qty_@*"
  price         | false             | "Price @"
  range         | false             | "Qty @+"
}

table GridCell | text: Str {
  empty        | ""
  ditto        | "''"
  pieces       | "10"
  target       | "3"
  price        | "4.50"
}

data GridColumn { title: GridTitle, number: u32, cell: GridCell }
type GridColumns = List<GridColumn> where 1 <= it.size <= 4
data PriceGrid { kind: Kind, columns: GridColumns }

fn GridColumn.text(self) -> Text { @title.text.replace("@", "{@number}") }

fn GridColumn.warning(self) -> Text? {
  if not @title.is_quantity { return "the column \"{@text()}\" wasn't read" }
  if @title.text.has('@') { "the number in the title \"{@text()}\" wasn't read" } else { none }
}

fn PriceGrid.rows(self) -> Rows {
  cells = cells_of(@kind.cells) + @columns.map(column => Text(column.cell.text))
  [cells_of(@kind.titles) + @columns.map(column => column.text())]
    + row_names.map(name => [name] + cells)
}

fn PriceGrid.warnings(self) -> List<Text> { @columns.filter_map(column => column.warning()) }

fn PriceGrid.without_numbers(take self) -> PriceGrid {
  for edit column in @columns {
    if column.title.is_quantity { column.title = :bare }
  }

  self
}

// How one version of a body has a grid.
type Showing = whole | in_bold | flattened | missing

fn Showing.of(self, grid: PriceGrid) -> Text {
  var rows = grid.rows()
  if self is :in_bold { rows[0] = rows[0].map(title => "*{title}*") }
  if self is :missing {
    ""
  } else {
    as_text(rows, if self is :flattened { " " } else { "," })
  }
}

// Returns just the warnings of titles' numbers, without any bold.
fn of_numbers(warnings: [Text]) -> List<Text> {
  warnings.filter(text => text.starts_with("the number")).map(text => text.replace("*", ""))
}

// It lists the grid's parts, so an order list has no say in which version is chosen.
const cover_note: Text =
  row_names.map(name => "Part: {name}\n{right}\n").join("") + "\nPlease fill in:\n"

// The end of a quote of one Lid, with a warning for each of these titles.
fn lid_with_unread_numbers(column_titles: [Text]) -> Text {
  "{light_group}  Lid  1 bend x 17 s  17 s\nWarnings\n{unread_numbers(column_titles)}"
    + "Time\n{times_of(600, 17)}"
}

test "a price grid gives a warning for each number in its titles" with scenarios {
  grid = csv("Lid,90,25,2,P1,V12,,,\n", "{titles},Qty 10,Qty 50,Qty 100")
  order = plain("{lid_list}\nPart,Qty 10,Qty 50\nLid,,\n")
  rows = html_table(["Part,Quantity 25,Qty (50 pcs)", "Lid,&nbsp;,&nbsp;"])
  pasted = html("Part: Lid<br>{right}\n<br><br>{rows}")
  mailbox = message("Grid", grid) + message("Order list", order) + message("Pasted", pasted)
  with_tool(() => expect_quotes(mailbox, 1, """
    {heading("Grid")}{lid_with_unread_numbers(["Qty 10", "Qty 50", "Qty 100"])}
    {heading("Order list", 2)}{lid_with_unread_numbers(["Qty 10", "Qty 50"])}
    {heading("Pasted", 3)}{lid_with_unread_numbers(["Quantity 25", "Qty (50 pcs)"])}
    """))
}

test "a target price under a title's number isn't quoted as pieces without a warning"
    with scenarios {
  prices = csv("Lid,90,25,2,P1,V12,3\nClip,90,25,1,P1,V12,\n", "{titles},Qty 100")
  with_tool(() => expect_quotes(message("Target price", prices), 1, """
    {heading("Target price")}{light_group}  Lid   3 pcs x 1 bend x 17 s  51 s
      Clip          1 bend x 12 s  12 s
    Warnings
    {unread_numbers(["Qty 100"])}{untimed("Clip")}Time
    {times_of(600, 63)}
    """))
}

test "a header's warnings come once, in its columns' order" with scenarios {
  rows = "Lid,90,25,2,P1,V12,S275,5,,,\nLid,135,12,2,P1,V12,S275,5,,,\n"
  sheet = csv(rows, "{titles},Material,Qty,Qty 50,Notes,Qty 100")
  with_tool(() => expect_quotes(message("In order", sheet), 1, """
    {heading("In order")}{light_group}  Lid  5 pcs x 2 bends x 17 s  170 s
    Warnings
      the column "Material" wasn't read
      the number in the title "Qty 50" wasn't read
      the column "Notes" wasn't read
      the number in the title "Qty 100" wasn't read
    Time
    {times_of(600, 170)}
    """))
}

test "a number in a field's title, a heading or earlier mail gives no warning" with scenarios {
  sheet = csv("Lid,90,25,2,P1,V12,250,\n", "{titles},Qty (pcs),Angle 2")
  reply = "Part: Lid\nQty: 250\n{right}\n\n-----Original Message-----\nPart,Qty 10,Qty 50\nLid,,\n"
  mailbox = message("No number", sheet)
    + message("Heading", plain("Part: Lid (qty 250)\n{right}\n"))
    + message("RE: Grid", plain(reply))

  lids = "{light_group}{many_lids}Time\n{times_of(600, 4250)}"
  with_tool(() => expect_quotes(mailbox, 0, """
    {heading("No number")}{lids}
    {heading("Heading", 2)}{lids}
    {heading("RE: Grid", 3)}{lids}
    """))
}

type Sending = commas | tabs | bars | page | attachment | forward | both_versions

fn Sending.of(self, rows: Rows) -> Text {
  text = plain(as_text(rows, ","))
  match self {
    :commas => text
    :tabs => plain(as_text(rows, "\t"))
    :bars => plain(as_text(rows, " | "))
    :page => html(html_table(joined(rows, ","), :unclosed_paragraphs))
    :attachment => multipart("mixed", [plain("Hello"), "Content-Disposition: attachment\n{text}"])
    :forward => multipart("mixed", [plain("Hello"), "Content-Type: message/rfc822\n\n{text}"])
    :both_versions =>
      multipart("alternative", [text, html(html_table(joined(rows, ","), :unclosed_paragraphs))])
  }
}

test "each number in a quantity's title gives a warning, and changes no part" (grid: PriceGrid) {
  sending = each(Sending.all)
  request = mail.read(sending.of(grid.rows()))
  expect request.warnings == grid.warnings()
  expect request.parts == mail.read(sending.of(grid.without_numbers().rows())).parts
}

test "a price grid gives its warning, though the plain version has lost its columns"
    with scenarios {
  text = "{lid_list}\nPlease fill in:\nPart Qty 100\nLid 3\n"
  page = "{divs(lid_list)}<br>Please fill in:{html_table(["Part,Qty 100", "Lid,3"])}"
  versions = multipart("alternative", [plain(text), html(page)])
  with_tool(() => expect_quotes(message("Grid", versions), 1, """
    {heading("Grid")}{light_group}  Lid  3 pcs x 1 bend x 17 s  51 s
    Warnings
    {unread_numbers(["Qty 100"])}Time
    {times_of(600, 51)}
    """))
}

test "a price grid that both versions have gives its warning once" with scenarios {
  page = "{divs(lid_list)}<br>{html_table(["Part,Qty 100", "Lid,3"])}"
  versions = multipart("alternative", [plain("{lid_list}\nPart,Qty 100\nLid,3\n"), html(page)])
  with_tool(() => expect_quotes(message("Both", versions), 1, """
    {heading("Both")}{light_group}  Lid  3 pcs x 1 bend x 17 s  51 s
    Warnings
    {unread_numbers(["Qty 100"])}Time
    {times_of(600, 51)}
    """))
}

test "a title's number gives one warning, whichever versions of a body show it" (
  grid: PriceGrid,
  showing: Showing,
  is_page_whole: Bool,
) {
  (whole, other) = (cover_note + Showing.whole.of(grid), cover_note + showing.of(grid))
  request =
    mail.read(if is_page_whole { two_versions(other, whole) } else { two_versions(whole, other) })
  expect of_numbers(request.warnings) == of_numbers(grid.warnings())
}

test "a title's number in earlier mail gives no warning, though only one version has the mark" (
  grid: PriceGrid,
  earlier: PriceGrid,
) {
  own = cover_note + Showing.whole.of(grid)
  below = Showing.whole.of(each(grid, earlier))
  (clear, unclear) = ("{own}\n-----Original Message-----\n{below}", "{own}\n{below}")
  (text, page) = each((clear, clear), (clear, unclear), (unclear, clear))
  request = mail.read("Subject: Re: a\n{two_versions(text, page)}")
  expect of_numbers(request.warnings).sorted() == of_numbers(grid.warnings()).sorted()
}

test "a struck-out title's number gives one warning, though the plain version hides the strike" {
  text = "{cover_note}Part,Qty 10,Qty 50\nLid,,\n"
  expect mail.read(two_versions(text, text.replace("Qty 50", "<s>Qty 50</s>"))).warnings
    == [`the number in the title "Qty 10" wasn't read`, `the column "~Qty 50" wasn't read`]
}

test "a part that goes by the HTML doesn't repeat the warning of a title's number" {
  text = cover_note.replace(" punch", "\npunch")
  request = mail.read(two_versions(text, "{cover_note}Part,Qty 10,Notes\nLid,,\n"))
  expect request.warnings
    == [`the number in the title "Qty 10" wasn't read`, `the column "Notes" wasn't read`]
}

test "the version that isn't chosen gives its titles' warnings in order, struck out or not" {
  page = "Part: Lid\n{right}\n\nPart,<s>Qty 10</s>,Qty 50\nLid,,\n"
  expect mail.read(two_versions(cover_note, page)).warnings
    == ["Qty 10", "Qty 50"].map(title => "the number in the title \"{title}\" wasn't read")
}

test "a new title's number isn't taken for earlier mail, though the titles are cut alike" {
  (earlier, new) = ("Qty{".".repeat(80)}10", "Qty{".".repeat(80)}50")
  text = "-----Original Message-----\nPart,{earlier}\n"
  reply = two_versions(text, "{cover_note}Part,{earlier},{new}\n")
  expect mail.read("Subject: Re: a\n{reply}").warnings
    == ["the number in the title \"{new.first_bytes(80)}…\" wasn't read"]
}
