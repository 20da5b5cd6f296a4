// Finds the bend lists in one text. A line that could be a bend is never just skipped, since its
// part would then be quoted too low.
import unicode
import ./bends { Part }
import ./fields { quoted }
import ./lines

pub const unnamed = "(no name)"

// `warnings` has what the estimator should look at, though it made no part unreadable.
pub data Findings { parts: List<Part> = [], warnings: List<Text> = [] }

pub fn Findings.append(edit self, more: Findings) {
  @parts.extend(more.parts)
  @warnings.extend(more.warnings)
}

// What has come since the last line that belonged to a list.
type Gap = nothing | blank_lines | other_text

type Reader {
  found: Findings = Findings {},
  current: Size? = none,  // the part that was named last
  gap: Gap = :other_text,
  saw_quoted_list: Bool = false,
}

pub fn read(text: Str) -> Findings {
  var reader = Reader {}
  tidied = text.trim_prefix("\u{feff}").replace("\u{a0}", " ").replace("\r\n", "\n")
  for line in unicode.split_where(tidied, c => c is '\n' | '\r') {
    reader.add_line(unicode.trim(line))
  }

  if reader.saw_quoted_list { reader.warn("a bend list in quoted text (>) wasn't read") }
  reader.found
}

fn Reader.add_line(edit self, line: Str) {
  // Two dashes begin a signature.
  if line.is_empty() or line == "--" {
    if @gap is :nothing { @gap = :blank_lines }
  } else if line.starts_with(">") {
    @add_quoted_line(line)
  } else if lines.heading(line) is some(name) {
    @start_part(name)
    @gap = :nothing
  } else if lines.bend_values(line) is some(values) {
    @add_bend_line(line, values)
  } else if not lines.is_rule(line) {
    @add_other_line(line)
  }
}

// A reply repeats the lists of earlier mail, which mustn't be quoted again.
fn Reader.add_quoted_line(edit self, line: Str) {
  text = line.trim_chars(quote_marks)
  if text.is_empty() { return }
  if lines.could_be_bend(text, false) {
    @saw_quoted_list = true
    if @gap is not :other_text { @spoil("{quoted(line)} is quoted text") }
  }

  @gap = :other_text
}

const quote_marks = ascii_set("> \t")

fn Reader.add_bend_line(edit self, line: Str, values: Str) {
  if @current is none {
    @start_part(unnamed)
    @spoil("{quoted(line)} has no \"Part:\" line before it")
  } else if @gap is :other_text and not @awaits_first_bend() {
    // That text may have been the next part's heading, in a form that isn't known.
    @spoil("{quoted(line)} follows other text, so it may belong to another part")
  }

  @gap = :nothing
  bend = fields.read_labeled(values) catch e { return @spoil("{quoted(line)} {e.reason}") }
  @current_part().bends.push(bend)
}

fn Reader.add_other_line(edit self, line: Str) {
  is_suspect = lines.could_be_bend(line, @gap is :nothing)
  is_near_list = @gap is :nothing or @gap is :blank_lines and lines.has_digit(line)
  if is_suspect and @current is not none {
    @spoil("{quoted(line)} may be a bend, but can't be read as one")
  } else if is_suspect or is_near_list or @awaits_first_bend() {
    @warn("{quoted(line)} wasn't read")
  }

  @gap = :other_text
}

fn Reader.start_part(edit self, name: Str) {
  @current = @found.parts.size
  @found.parts.push(Part { name: if name.is_empty() { unnamed } else { name } })
}

fn Reader.current_part(self) -> edit Part {
  @found.parts[@current else panic("a part has been started")]
}

// Whether the current part has had nothing but its heading and notes.
fn Reader.awaits_first_bend(self) -> Bool {
  @current is some(at) and @found.parts[at].bends.is_empty() and @found.parts[at].flaw is none
}

fn Reader.spoil(edit self, flaw: Str) { @current_part().spoil(flaw) }

fn Reader.warn(edit self, warning: Str) { @found.warnings.push(warning) }
