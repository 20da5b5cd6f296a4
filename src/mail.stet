// Turns one mail message into a request, by reading the bend lists in its text and attachments.
import extra/mime
import ./bends { Part }
import ./findings { Findings }
import ./marks { quoted }
import ./merging
import ./plain_text
import ./replies
import ./struck_parts { Reading }
import ./versions { Source }

// `sender`, `subject` and `date` are as the customer wrote them, and empty if they're missing.
pub data Request {
  sender: Text,
  subject: Text,
  date: Text,
  parts: List<Part>,
  warnings: List<Text>,
}

const text_types: List<Text> = ["text/plain", "text/html", "text/csv", "text/tab-separated-values"]
const text_extensions: List<Text> = [".txt", ".csv", ".tsv"]
const message_types: List<Text> = ["message/rfc822", "message/global"]

// `mime.Limits` bounds the depth of one parse, but each encoded message needs another.
const max_encoded_depth = 10

// Where a parsed message stands. `depth` counts the encoded messages around it.
data Context { cut_at: Set<Size>, depth: Int }

pub fn read(bytes: [u8]) -> Request {
  // No name is quoted twice, and a request with no part never passes without a warning.
  claim every part in result.parts {
    result.parts.count(other => merging.is_same_name(other, part)) == 1
  }

  claim result.parts.size > 0 or result.warnings.size > 0

  (message, problems) = mime.parse(bytes, mime.Limits {})
  var everything = read_parsed(message, problems, 0)
  merging.match_cells_to_headings(edit everything)
  merging.place_spare_mentions(edit everything)
  var found = merging.without_repeats(everything)
  if found.parts.is_empty() { found.warn("no bend list was found") }

  Request {
    sender: message.headers.get_text("from") else "",
    subject: message.headers.get_text("subject") else "",
    date: message.headers.get_text("date") else "",
    parts: found.parts,
    warnings: found.warning_texts(),
  }
}

fn read_parsed(message: mime.Part, problems: [mime.RecoverableError], depth: Int) -> Findings {
  var found = Findings {}
  for problem in problems { found.warn("the message is damaged: {problem}") }

  found.append(read_message(message, Context { cut_at: Set.of(cut_ends(message)), depth }))
  found
}

// Returns where each multipart ends that has no closing boundary, since whatever runs up to there
// may have been cut short. The parser only reports one that the whole message ends in.
fn cut_ends(part: mime.Part) -> List<Size> {
  var ends = part.parts.flat_map(cut_ends)
  if part.is_multipart and part.parts.last()?.end == part.end { ends.push(part.end) }
  ends
}

// This recurses into forwarded messages.
fn read_message(message: mime.Part, context: Context) -> Findings {
  attachments = message.attachments()

  // Text with a file name is listed both as body and as an attachment.
  attached_at = Set.of(attachments.map(attachment => attachment.body_start))
  var found = read_body(message, attached_at, context.cut_at)
  for attachment in attachments { found.append(read_attachment(attachment, context)) }
  found
}

fn read_body(message: mime.Part, attached_at: Set<Size>, cut_at: Set<Size>) -> Findings {
  chosen = versions.read(
    body_source(message, "text/plain", attached_at, cut_at),
    body_source(message, "text/html", attached_at, cut_at),
    replies.is_reply(message.headers.get_text("subject") else ""),
  )

  with_damage(chosen.found, chosen.is_damaged, "the body")
}

// A picture in the middle of a list splits a body into pieces, so they're read as one text.
fn body_source(message: mime.Part, kind: Str, attached_at: Set<Size>, cut_at: Set<Size>) -> Source {
  pieces = message.body_parts(kind).filter(piece => not attached_at.has(piece.body_start))
  Source { text: pieces.map(typed_text).join("\n"), is_damaged: has_damage(pieces, cut_at) }
}

fn read_attachment(attachment: mime.Part, context: Context) -> Findings {
  if attachment.parts[..] is [forwarded] { return read_message(forwarded, context) }

  kind = attachment.headers.content_type()
  name = attachment.headers.file_name() else kind
  source = "the attachment {quoted(name)}"

  // Mail programs often give a CSV file a spreadsheet's type, or none in particular.
  if text_types.has(kind) or text_extensions.any(end => name.lower_ascii().ends_with(end)) {
    Reading { found, struck } = struck_parts.read(typed_text(attachment))
    with_damage(
      struck_parts.refuse(found, struck?.parts else []),
      has_damage([attachment], context.cut_at),
      source,
    )
  } else if message_types.has(kind) or name.lower_ascii().ends_with(".eml") {
    if context.depth == max_encoded_depth {
      return Findings { warnings: [:message("{source} is nested too deeply, and wasn't read")] }
    }

    bytes = attachment.decoded_body_lossy()
    (forwarded, problems) = mime.parse(bytes, mime.Limits {})
    found = read_parsed(forwarded, problems, context.depth + 1)
    with_damage(found, has_damage([attachment], context.cut_at), source)
  } else {
    Findings { warnings: [:message("{source} isn't text, and wasn't read")] }
  }
}

// Whether any of these pieces is damaged or cut short.
fn has_damage(pieces: [mime.Part], cut_at: Set<Size>) -> Bool {
  pieces.any(piece => cut_at.has(piece.end) or not decodes_cleanly(piece))
}

// Makes the parts that were found in a source unreadable, if it's damaged.
fn with_damage(take found: Findings, is_damaged: Bool, source: Str) -> Findings {
  claim every warning in old found.warnings { result.warnings.has(warning) }

  if is_damaged {
    found.warn("{source} is damaged or cut short")
    flaw = "some of its bends may have been lost from {source}"
    for edit part in found.parts { part.spoil(flaw) }
    for edit mention in found.spare_mentions { mention.spoil(flaw) }
  }

  found
}

fn typed_text(text: mime.Part) -> Text {
  decoded = text.text_lossy()
  if text.headers.content_type() == "text/html" { return plain_text.from_html(decoded) }
  if not has_parameter(text, "format", "flowed") { return decoded }
  plain_text.from_flowed(decoded, has_parameter(text, "delsp", "yes"))
}

fn has_parameter(text: mime.Part, name: Str, value: Str) -> Bool {
  text.headers.param_lossy("content-type", name) is some(given)
    and given.equals_no_case_ascii(value)
}

fn decodes_cleanly(text: mime.Part) -> Bool {
  _ = text.decoded_body_strict() catch _ { return false }
  true
}
