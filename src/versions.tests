import ./mail
import ./messages { Layout, html, html_table, multipart, plain, two_versions }
import ./samples { list_of, part_named }

test "a table is read from HTML when the plain version lacks it" {
  rows = ["Part Angle Flange Thickness Punch Die", "Lid 90 25 2 P1 V12"]
  cells = html_table(rows.map(row => row.replace(" ", ",")), :unclosed)
  page = "Content-Type: text/html\n\n<p>Hello</p>{cells}"
  request = mail.read(each(page, multipart("alternative", [plain(rows.join("\n")), page])))
  expect request.parts == [part_named("Lid")] and request.warnings == []
}

test "mentions don't hide a list that only one version of the body has" {
  mentions = "Part: Lid\n".repeat(each(1..4))
  list = "Part: Lid\n".repeat(each(0..3)) + list_of("Lid")
  (text, page) = each((mentions, list), (list, mentions))
  expect mail.read(two_versions(text, page)).parts == [part_named("Lid")]
}

test "a mention isn't a list of a pasted table that the plain version garbles" {
  rows = ["Part Angle Flange Thickness Punch Die", "Lid 90 25 2 P1 V12"]
  cells = html_table(rows.map(row => row.replace(" ", ",")), :unclosed)
  versions = [plain("Part: Lid\n\n{rows.join("\n")}"), html("<p>Part: Lid</p>{cells}")]
  request = mail.read(multipart("alternative", versions))
  expect request.parts == [part_named("Lid")] and request.warnings == []
}

test "a part that only the HTML version mentions isn't lost" {
  expect mail.read(multipart("alternative", [plain("Hello"), html("Part: Lid")])).parts
    == [Part { name: "Lid" }]
}

test "a heading's name is read from HTML when the plain version puts it on the next line" {
  page = list_of("Lid").lines().map(line => Layout.paragraph_each.of(line)).join("")
  versions = multipart("alternative", [plain(list_of("\n\nLid")), html(page)])
  expect mail.read(versions).parts == [part_named("Lid")]
}
