// Tells a reply's own text from the earlier mail that Outlook puts below it, with no ">".
import unicode
import ./bend_lines
import ./bends { Part }
import ./column_titles
import ./lines
import ./lists
import ./loose { LooseLines }
import ./marks
import ./part_names { name_key }
import ./quantities { Quantity }
import ./quantity_lines

// Its parts are private, so that none of them can reach a quote.
pub type EarlierMail {
  pub readonly has_list: Bool,
  title_numbers: Set<Text>,
  lists: Set<Part>,
  listed_names: Set<Text>,
  quantities: Set<(Text, Quantity)>,
  names_with_untitled_value: Set<Text>,
}

// Whether it has the same list under the same name, whatever the quantities.
pub fn EarlierMail.has_bends_of(self, part: Part) -> Bool {
  part.has_list() and @lists.has(list_key(part))
}

// Whether it has all that's said of the part: any list, and each quantity. A bare mention says
// nothing that could show it to be old.
pub fn EarlierMail.has_all_of(self, part: Part) -> Bool {
  is_known = if part.is_mention() { part.may_give_quantity() } else { @has_bends_of(part) }
  is_known and @has_quantities_of(part)
}

fn list_key(part: Part) -> Part {
  Part { ..part.without_quantities(), name: name_key(part.name) }
}

fn EarlierMail.has_quantities_of(self, part: Part) -> Bool {
  name = name_key(part.name)
  part.quantities.all(given => @quantities.has((name, given)))
    and (part.untitled_values == 0 or @names_with_untitled_value.has(name))
}

pub fn EarlierMail.has_list_for(self, name: Str) -> Bool { @listed_names.has(name_key(name)) }

pub fn EarlierMail.has_number_of(self, title: Str) -> Bool {
  @title_numbers.has(column_titles.number_in(title))
}

const original_message = "-----Original Message-----"
const header_labels: List<Text> = ["From:", "Sent:", "To:", "Cc:", "Subject:"]

pub fn is_reply(subject: Str) -> Bool { subject.trim().lower_ascii().starts_with("re:") }

// The claims use this in place of `begins_earlier_mail`, so that a slip there can't go unnoticed.
pub spec fn has_mark_at(all: [Str], at: Int) -> Bool {
  0 <= at < all.size
    and (bare(all[at]) == "-----Original Message-----"
      or at + 1 < all.size
        and bare(all[at]).starts_with("From:")
        and bare(all[at + 1]).starts_with("Sent:"))
}

pub spec fn has_first_mark_at(all: [Str], at: Int) -> Bool {
  has_mark_at(all, at) and every above in 0..at { not has_mark_at(all, above) }
}

// Splits a reply's body into its own text and any earlier mail.
pub fn split(body: Str) -> (Text, EarlierMail?) {
  spec written = lines.tidy(body).lines()

  // Its own text is all the lines above the first mark, and nothing from there on.
  claim every at in 0..written.size {
    if has_first_mark_at(written, at) {
      result.0 == written[..at].join("\n")
        and result.1 is some(earlier)
        and earlier.has_list == look_through(written[at..].join("\n")).has_list
    }
  }

  claim if every at in 0..written.size { not has_mark_at(written, at) } {
    result.0 == lines.tidy(body) and result.1 is none
  }

  tidied = lines.tidy(body)
  all = tidied.lines()
  for at in 0..all.size {
    if begins_earlier_mail(all, at) {
      return (all[..at].join("\n"), look_through(all[at..].join("\n")))
    }
  }

  (tidied, none)
}

pub fn begins_earlier_mail(all: [Str], at: Int) -> Bool {
  text = bare(all.get(at) else return false)
  text == original_message
    or text.starts_with("From:")
      and all.get(at + 1) is some(next)
      and bare(next).starts_with("Sent:")
}

// Earlier mail is no less earlier for being struck out.
fn bare(line: Str) -> Text { marks.without_strikes(unicode.trim(line)) }

// One version of a body can blur a mark that the other has, by setting it in *bold*, or wrapping or
// spacing its lines. This returns both with a mark at the first earlier message that either marks.
pub fn with_same_mark(take text: Text, take page: Text) -> (Text, Text) {
  if text == page { return (text, page) }
  (in_text, in_page) = (find_starts(text), find_starts(page))
  first =
    [in_text, in_page].filter_map(starts => starts.blurred_count()).min() else return (text, page)
  (with_mark(text, in_text.blurred.get(first)), with_mark(page, in_page.blurred.get(first)))
}

// `blurred` has the lines that resemble a mark, above any that is one.
data Starts { blurred: List<Size> = [], has_mark: Bool = false }

fn Starts.blurred_count(self) -> Size? {
  if @has_mark { @blurred.size } else { none }
}

// Counts the lines that aren't blank, from "From:" to "Sent:".
const max_header_gap = 4

fn find_starts(body: Str) -> Starts {
  tidied = lines.tidy(body)
  all = tidied.lines()
  var starts = Starts {}, sender_at: Size? = none, gap = 0
  for at, line in all {
    if begins_earlier_mail(all, at) { return Starts { ..starts, has_mark: true } }
    text = bare(line.replace("*", ""))
    if text.is_empty() { continue }

    gap += 1
    if text == original_message {
      starts.blurred.push(at)
    } else if text.starts_with("From:") {
      sender_at = at
      gap = 0
    }

    if text.contains("Sent:") and gap <= max_header_gap and sender_at.take() is some(start) {
      starts.blurred.push(start)
    }
  }

  starts
}

fn with_mark(take body: Text, line_at: Size?) -> Text {
  at = line_at else return body
  tidied = lines.tidy(body)
  var all = tidied.lines()
  all.insert(at, original_message)
  all.join("\n")
}

// Earlier mail may quote mail of its own, and a list there counts too. A header doesn't, though
// its subject or its addresses can look like a bend.
fn look_through(earlier: Str) -> EarlierMail {
  // Any line that could be a bend makes it a list, unless that line is a header or a quantity.
  claim every line in marks.without_strikes(earlier).lines() {
    text = lines.unquoted(unicode.trim(line))
    result.has_list
      or not bend_lines.could_be_bend(text, false)
      or quantity_lines.is_readable(text)
      or any label in header_labels { text.starts_with(label) }
  }

  unmarked = marks.without_strikes(earlier)
  written = unmarked.lines()
    .map(line => lines.unquoted(unicode.trim(line)))
    .filter(line => not header_labels.any(label => line.starts_with(label)))
  found = lists.read(written.join("\n"))
  parts = found.parts
  listed = parts.filter(part => part.has_list())
  others = written.filter(line => not quantity_lines.is_readable(line))
  EarlierMail {
    has_list: not listed.is_empty() or others.any(suggests_list) or has_loose_bend(others),
    title_numbers: column_titles.numbers_in(found.numbered_titles()),
    lists: Set.of(listed.map(list_key)),
    listed_names: Set.of(listed.map(part => name_key(part.name))),
    quantities: Set.of(
      parts.flat_map(part => part.quantities.map(given => (name_key(part.name), given)))
    ),
    names_with_untitled_value: Set.of(
      parts.filter(part => part.untitled_values > 0).map(part => name_key(part.name))
    ),
  }
}

// This errs toward a warning, which costs less here than an unreadable part does elsewhere.
fn suggests_list(line: Str) -> Bool {
  bend_lines.could_be_bend(line, false) or bend_lines.has_five_values(line)
}

fn has_loose_bend(written: [Str]) -> Bool {
  var loose_lines = LooseLines()
  for line in written {
    if not line.is_empty() and loose_lines.add(line) { return true }
  }

  false
}
