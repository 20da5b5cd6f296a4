// Builds mail as customers' programs send it.
import ./samples { titles }

pub fn multipart(kind: Str, pieces: [Text]) -> Text {
  body = pieces.map(piece => "--{kind}\n{piece}\n").join("")
  "Content-Type: multipart/{kind}; boundary={kind}\n\n{body}--{kind}--\n"
}

pub fn plain(text: Str) -> Text { "Content-Type: text/plain; charset=utf-8\n\n{text}" }

pub fn html(page: Str) -> Text { "Content-Type: text/html; charset=utf-8\n\n{page}" }

// The forms in which a mail program may send the lines of a body.
pub type Form = as_plain | as_crlf | as_breaks | as_divs | as_paragraphs | as_both

pub fn Form.body(self, text: Str) -> Text {
  match self {
    :as_plain => plain(text)
    :as_crlf => plain(text).replace("\n", "\r\n")
    :as_breaks => html(text.replace("\n", "<br>\n"))
    :as_divs => html(text.lines().map(line => "<div>\n{line} <br></div>").join(""))
    :as_paragraphs => html(text.lines().map(line => "<p>{line}</p>").join("\n"))
    :as_both => two_versions(text, text)
  }
}

pub fn two_versions(text: Str, page: Str, form: Form = :as_divs) -> Text {
  multipart("alternative", [plain(text), form.body(page)])
}

pub fn attached(name: Str, kind: Str, base64: Str) -> Text {
  "Content-Type: {kind}; name={name}\nContent-Transfer-Encoding: base64\n\n{base64}"
}

pub fn csv(rows: Str, columns: Str = titles) -> Text {
  header = "Content-Type: text/csv\nContent-Disposition: attachment; filename=bends.csv\n"
  "{header}\n{columns}\n{rows}"
}

pub fn with_csv(body: Str, rows: Str, columns: Str = titles) -> Text {
  multipart("mixed", [plain(body), csv(rows, columns)])
}

pub fn divs(text: Str) -> Text { text.lines().map(line => "<div>{line}</div>").join("") }

pub const from_line = "From ann@example.com Tue Jan  5 09:12:00 2027\n"

pub fn message(subject: Str, content: Str) -> Text { "{from_line}Subject: {subject}\n{content}\n" }

pub const title_cells = "<td>Part<td>Angle<td>Flange<td>Thickness<td>Punch<td>Die"
pub const value_cells = "<td>90<td>25<td>2<td>P1<td>V12"

// The ways in which a page may write a table's row.
pub table RowForm     | start: Str  | between: Str       | end: Str {
  closed              | "<td>"      | "</td><td>"        | "</td></tr>\n"
  unclosed            | "<td>"      | "<td>"             | ""
  paragraphs          | "\n<td><p>" | "</p></td><td><p>" | "</p></td></tr>"
  unclosed_paragraphs | "<td><p>"   | "</p><td><p>"      | "</p>"
}

// Each row is given with commas between its cells.
pub fn html_rows(rows: [Text], form: RowForm = :closed, start_tag: Str = "<tr>") -> Text {
  rows.map(row => "{start_tag}{form.start}{row.replace(",", form.between)}{form.end}").join("")
}

pub fn html_table(rows: [Text], form: RowForm = :closed) -> Text {
  "<table>{html_rows(rows, form)}</table>"
}

pub fn above_earlier(own_text: Str, earlier: Str) -> Text {
  "{own_text}\nFrom: Ann\nSent: Monday\n\n{earlier}"
}

// The ways in which a page may lay out a line that's a label and its value.
pub table Layout | start: Str               | middle: Str         | end: Str {
  line_break     | ""                       | " "                 | "<br>"
  division       | "<div>"                  | " "                 | "</div>"
  paragraph      | "<p>"                    | " "                 | "</p>"
  with_break     | "<p>"                    | " "                 | "<br></p>"
  section        | "<section>"              | " "                 | "</section>"
  centered       | "<center>"               | " "                 | "</center>"
  caption        | "<table><caption>"       | " "                 | "</caption></table>"
  cells          | "<table><tr><td>"        | "</td><td>"         | "</td></tr></table>"
  paragraph_each | "<table><tr><td><p>"     | "</p></td><td><p>"  | "</p></td></tr></table>"
  division_each  | "<table><tr>\n<td><div>" | "</div>\n<td><div>" | "</div></table>"
}

pub fn Layout.of(self, line: Str) -> Text {
  (label, some(value)) = line.cut(' ') else panic("a line has a label")
  "{@start}{label}{@middle}{value}{@end}"
}
