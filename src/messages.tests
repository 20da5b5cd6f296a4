// Builds mail as customers' programs send it.

pub fn multipart(kind: Str, pieces: [Text]) -> Text {
  body = pieces.map(piece => "--{kind}\n{piece}\n").join("")
  "Content-Type: multipart/{kind}; boundary={kind}\n\n{body}--{kind}--\n"
}

pub fn plain(text: Str) -> Text { "Content-Type: text/plain; charset=utf-8\n\n{text}" }

pub fn html(page: Str) -> Text { "Content-Type: text/html; charset=utf-8\n\n{page}" }

// The forms in which a mail program may send the lines of a body.
pub type Form = as_plain | as_crlf | as_divs | as_paragraphs | as_both

pub fn Form.body(self, text: Str) -> Text {
  match self {
    :as_plain => plain(text)
    :as_crlf => plain(text).replace("\n", "\r\n")
    :as_divs => html(text.lines().map(line => "<div>\n{line} <br></div>").join(""))
    :as_paragraphs => html(text.lines().map(line => "<p>{line}</p>").join("\n"))
    :as_both => multipart("alternative", [plain(text), Form.as_divs.body(text)])
  }
}
