// Turns one mail message into a request, by reading the bend lists in its text and attachments.
import extra/mime
import ./bends { Part, by_name, lists_in }
import ./findings { Findings }
import ./lines
import ./marks { quoted }
import ./merging
import ./part_names { name_key }
import ./plain_text
import ./quantities { Quantity }
import ./replies { EarlierMail }
import ./struck_parts { Reading, StruckPart }
import ./versions { Side }

// `sender`, `subject` and `date` are as the customer wrote them, and empty if they're missing.
pub data Request {
  sender: Text,
  subject: Text,
  date: Text,
  parts: List<Part>,
  warnings: List<Text>,
}

const text_types: List<Text> = ["text/plain", "text/html", "text/csv", "text/tab-separated-values"]
const text_extensions: List<Text> = [".txt", ".csv", ".tsv"]
const message_types: List<Text> = ["message/rfc822", "message/global"]

// `mime.Limits` bounds the depth of one parse, but each encoded message needs another.
const max_encoded_depth = 10

// Where a parsed message stands. `depth` counts the encoded messages around it.
data Context { cut_at: Set<Size>, depth: Int }

pub fn read(bytes: [u8]) -> Request {
  // No name is quoted twice, and a request with no part never passes without a warning.
  claim every part in result.parts {
    result.parts.count(other => merging.is_same_name(other, part)) == 1
  }

  claim result.parts.size > 0 or result.warnings.size > 0

  (message, problems) = mime.parse(bytes, mime.Limits {})
  var everything = read_parsed(message, problems, 0)
  merging.match_cells_to_headings(edit everything)
  merging.place_spare_mentions(edit everything)
  var found = merging.without_repeats(everything)
  if found.parts.is_empty() { found.warnings.push("no bend list was found") }

  Request {
    sender: message.headers.get_text("from") else "",
    subject: message.headers.get_text("subject") else "",
    date: message.headers.get_text("date") else "",
    parts: found.parts,
    warnings: found.warnings,
  }
}

fn read_parsed(message: mime.Part, problems: [mime.RecoverableError], depth: Int) -> Findings {
  var found = Findings { warnings: problems.map(problem => "the message is damaged: {problem}") }

  found.append(read_message(message, Context { cut_at: Set.of(cut_ends(message)), depth }))
  found
}

// Returns where each multipart ends that has no closing boundary, since whatever runs up to there
// may have been cut short. The parser only reports one that the whole message ends in.
fn cut_ends(part: mime.Part) -> List<Size> {
  var ends = part.parts.flat_map(cut_ends)
  if part.is_multipart and part.parts.last()?.end == part.end { ends.push(part.end) }
  ends
}

// This recurses into forwarded messages.
fn read_message(message: mime.Part, context: Context) -> Findings {
  attachments = message.attachments()

  // Text with a file name is listed both as body and as an attachment.
  attached_at = Set.of(attachments.map(attachment => attachment.body_start))
  var found = read_body(message, attached_at, context.cut_at)
  for attachment in attachments { found.append(read_attachment(attachment, context)) }
  found
}

// The plain or the HTML version of a body. `found` and `struck` leave out a reply's earlier mail.
data Version {
  is_damaged: Bool,
  found: Findings,
  struck: List<StruckPart>,
  has_strike: Bool,
  earlier: EarlierMail?,
}

fn read_body(message: mime.Part, attached_at: Set<Size>, cut_at: Set<Size>) -> Findings {
  in_plain = body_pieces(message, "text/plain", attached_at)
  in_html = body_pieces(message, "text/html", attached_at)
  is_reply = replies.is_reply(message.headers.get_text("subject") else "")
  (text, page) = if is_reply {
    replies.with_same_mark(joined_text(in_plain), joined_text(in_html))
  } else {
    (joined_text(in_plain), joined_text(in_html))
  }

  chosen = choose(
    version_of(text, is_reply, has_damage(in_plain, cut_at)),
    version_of(page, is_reply, has_damage(in_html, cut_at)),
  )

  with_damage(chosen.found, chosen.is_damaged, "the body")
}

fn body_pieces(message: mime.Part, kind: Str, attached_at: Set<Size>) -> List<mime.Part> {
  from message

  message.body_parts(kind).filter(piece => not attached_at.has(piece.body_start))
}

// A picture in the middle of a list splits a body into pieces, so they're read as one text.
fn joined_text(pieces: [mime.Part]) -> Text { pieces.map(typed_text).join("\n") }

fn version_of(text: Str, is_reply: Bool, is_damaged: Bool) -> Version {
  claim result.is_damaged == is_damaged
  claim if is_reply {
    (own, rest) = replies.split(text)
    result.found == struck_parts.read(own).found
      and result.struck == struck_parts.read(own).struck
      and result.has_strike == struck_parts.read(own).has_strike
      and (result.earlier is none) == (rest is none)
      and result.earlier?.has_list == rest?.has_list
  }

  (own_text, earlier) = if is_reply { replies.split(text) } else { (Text(text), none) }
  Reading { found, struck, has_strike } = struck_parts.read(own_text)
  Version { is_damaged, found, struck, has_strike, earlier }
}

// Returns the version to quote, with what the other one shows of its parts and of earlier lists.
fn choose(take as_plain: Version, take as_html: Version) -> Side {
  spec text = old as_plain
  spec page = old as_html
  claim if text.earlier?.has_list == true or page.earlier?.has_list == true {
    result.found.warnings.has("a bend list in earlier mail wasn't read")
  }

  // If both show where earlier mail begins, the parts depend only on what's above that.
  claim if text.earlier is not none and page.earlier is not none {
    (in_text, in_page) = (text.side(text.struck, page.struck), page.side(text.struck, page.struck))
    compared = if page.fullness() > text.fullness() {
      versions.compare(in_page, in_text, false).found
    } else {
      versions.compare(in_text, in_page, true).found
    }

    result.found.parts == compared.parts and result.found.spare_mentions == compared.spare_mentions
  }

  has_earlier_list = as_plain.has_earlier_list() or as_html.has_earlier_list()
  struck_in_plain = as_plain.own_struck_parts(as_html)
  struck_in_html = as_html.own_struck_parts(as_plain)

  as_plain.drop_repeats_of(as_html)
  as_html.drop_repeats_of(as_plain)

  is_plain = not prefers_html(as_plain, as_html)
  var chosen = as_plain, other = as_html
  if not is_plain { swap(edit chosen, edit other) }
  other.drop_earlier_mail_of(chosen)

  other_titles = other.found.numbered_titles
  var body = versions.compare(
    chosen.side(struck_in_plain, struck_in_html),
    other.side(struck_in_plain, struck_in_html),
    is_plain,
  )

  // A quantity counts in either version, so its title does too.
  body.found.warn_of_numbers_in(other_titles)
  if has_earlier_list {
    body.found.warnings.push("a bend list in earlier mail wasn't read")
  }

  body
}

// What's struck out in either version is refused in both, so that neither can stand in for it.
fn Version.side(take self, in_plain: [StruckPart], in_html: [StruckPart]) -> Side {
  found = struck_parts.refuse(struck_parts.refuse(take @found, in_plain), in_html)
  Side { found, is_damaged: @is_damaged }
}

// Whether both texts have earlier mail, below the same lines of their own.
pub spec fn differ_only_in_earlier_mail(text: Str, other: Str) -> Bool {
  (all, others) = (lines.tidy(text).lines(), lines.tidy(other).lines())
  any at in 0..all.size {
    replies.has_first_mark_at(all, at)
      and replies.has_first_mark_at(others, at)
      and all[..at] == others[..at]
  }
}

// Whatever earlier mail holds, in either version of a reply's body, the body has the same parts.
pub proof fn earlier_mail_changes_no_part(text: Str, page: Str, other_text: Str, other_page: Str) {
  require differ_only_in_earlier_mail(text, other_text)
  require differ_only_in_earlier_mail(page, other_page)
  claim if parts_of_reply(text, page) returns parts
      and parts_of_reply(other_text, other_page) returns others {
    parts == others
  }
}

fn parts_of_reply(text: Str, page: Str) -> (List<Part>, List<Part>) {
  found = choose(version_of(text, true, false), version_of(page, true, false)).found
  (found.parts, found.spare_mentions)
}

fn prefers_html(as_plain: Version, as_html: Version) -> Bool {
  if as_plain.repeats_earlier_mail_of(as_html) { return true }
  if as_html.repeats_earlier_mail_of(as_plain) { return false }

  // The plain version of a body often loses the columns of a table.
  as_html.fullness() > as_plain.fullness()
}

// Counts the lists first, so that no number of mentions can outweigh one. A strike comes next,
// since the version that hides it may spell the struck part's name another way.
fn Version.fullness(self) -> (Int, Bool, Int) {
  named = @found.parts.filter(part => part.name != part_names.unnamed)
  names = Set.of(named.map(part => name_key(part.name)))
  (@found.parts.count(part => part.has_list()), @has_strike, names.size)
}

fn Version.has_earlier_list(self) -> Bool { @earlier?.has_list else false }

// One version can lack any trace of where earlier mail begins.
fn Version.repeats_earlier_mail_of(self, other: Version) -> Bool {
  @earlier is none
    and other.earlier is some(earlier)
    and @found.parts.any(part => earlier.has_part(part))
}

fn Version.own_struck_parts(self, other: Version) -> List<StruckPart> {
  claim if @earlier is not none { result == @struck }

  if @earlier is not none { return @struck }
  earlier = other.earlier else return @struck
  @struck.filter(struck => not earlier.has_part_and_quantities(struck.part))
}

// If only the other version has a mark, this drops the mentions that repeat a quantity below it,
// and the titles that repeat a number there.
fn Version.drop_repeats_of(edit self, other: Version) {
  claim if (old self).earlier is not none { identical(self, old self) }

  if @earlier is not none { return }
  earlier = other.earlier else return
  @found.parts.retain(part => not (part.is_mention() and earlier.has_part(part)))
  @found.drop_titles(earlier.title_numbers)
}

// If only the other version has a mark, this drops the lists that may be from below it. The two
// needn't agree there, so a name that's listed there keeps no more lists than it has above the
// mark. No name keeps the quantities of any further ones.
fn Version.drop_earlier_mail_of(edit self, other: Version) {
  claim if (old self).earlier is not none { identical(self, old self) }

  if @earlier is not none { return }
  earlier = other.earlier else return
  above_mark = by_name(other.found.parts)
  var own = List<Part>()
  for name, copies in by_name(@found.parts) {
    count = if earlier.has_list { lists_in(above_mark.get(name) else []).size } else { copies.size }
    first_lists = copy lists_in(copies).first_items(count)
    compared = if earlier.has_list_for(name) {
      first_lists.filter(part => not earlier.has_part(part))
    } else {
      copies
    }

    own += compared.map(part => part.without_quantities())

    // A reply may repeat a list with a new quantity.
    own += (copies.filter(part => part.is_mention()) + first_lists)
      .filter(part => not earlier.has_part_and_quantities(part))
      .map(part => part.as_mention())
  }

  @found.parts = own
}

fn read_attachment(attachment: mime.Part, context: Context) -> Findings {
  if attachment.parts[..] is [forwarded] { return read_message(forwarded, context) }

  kind = attachment.headers.content_type()
  name = attachment.headers.file_name() else kind
  source = "the attachment {quoted(name)}"

  // Mail programs often give a CSV file a spreadsheet's type, or none in particular.
  if text_types.has(kind) or text_extensions.any(end => name.lower_ascii().ends_with(end)) {
    Reading { found, struck, .. } = struck_parts.read(typed_text(attachment))
    with_damage(
      struck_parts.refuse(found, struck),
      has_damage([attachment], context.cut_at),
      source,
    )
  } else if message_types.has(kind) or name.lower_ascii().ends_with(".eml") {
    if context.depth == max_encoded_depth {
      return Findings { warnings: ["{source} is nested too deeply, and wasn't read"] }
    }

    bytes = attachment.decoded_body_lossy()
    (forwarded, problems) = mime.parse(bytes, mime.Limits {})
    found = read_parsed(forwarded, problems, context.depth + 1)
    with_damage(found, has_damage([attachment], context.cut_at), source)
  } else {
    Findings { warnings: ["{source} isn't text, and wasn't read"] }
  }
}

// Whether any of these pieces is damaged or cut short.
fn has_damage(pieces: [mime.Part], cut_at: Set<Size>) -> Bool {
  pieces.any(piece => cut_at.has(piece.end) or not decodes_cleanly(piece))
}

// Makes the parts that were found in a source unreadable, if it's damaged.
fn with_damage(take found: Findings, is_damaged: Bool, source: Str) -> Findings {
  claim every warning in old found.warnings { result.warnings.has(warning) }

  if is_damaged {
    found.warnings.push("{source} is damaged or cut short")
    flaw = "some of its bends may have been lost from {source}"
    for edit part in found.parts { part.spoil(flaw) }
    for edit mention in found.spare_mentions { mention.spoil(flaw) }
  }

  found
}

fn typed_text(text: mime.Part) -> Text {
  decoded = text.text_lossy()
  if text.headers.content_type() == "text/html" { return plain_text.from_html(decoded) }
  if not has_parameter(text, "format", "flowed") { return decoded }
  plain_text.from_flowed(decoded, has_parameter(text, "delsp", "yes"))
}

fn has_parameter(text: mime.Part, name: Str, value: Str) -> Bool {
  text.headers.param_lossy("content-type", name) is some(given)
    and given.equals_no_case_ascii(value)
}

fn decodes_cleanly(text: mime.Part) -> Bool {
  _ = text.decoded_body_strict() catch _ { return false }
  true
}
