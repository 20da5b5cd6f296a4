// What reading a text, a body or a whole message has found.
import ./bends { Part }
import ./marks { quoted }

// What the estimator should look at, though it spoiled no part. A number in a quantity's title is a
// case of its own, since a body's two versions are compared by those.
pub type Warning = message(Text) | title_number(title: Text)

pub fn Warning.text(self) -> Text {
  match self {
    :message(text) => text
    :title_number(title) => "the number in the title {quoted(title)} wasn't read"
  }
}

pub data Findings {
  parts: List<Part> = [],
  warnings: List<Warning> = [],
  spare_mentions: List<Part> = [],  // these count only if the request has a part of that name
}

pub fn Findings.append(edit self, more: Findings) {
  @parts.extend(more.parts)
  @warnings.extend(more.warnings)
  @spare_mentions.extend(more.spare_mentions)
}

pub fn Findings.warn(edit self, message: Str) { @warnings.push(:message(message)) }

// Passes on the warnings of a body's other version, apart from any that have been given here.
// Each becomes a message, so that `numbered_titles` still has only this version's own.
pub fn Findings.pass_on_warnings(edit self, others: [Warning]) {
  claim @parts == old @parts and @spare_mentions == old @spare_mentions

  if others.is_empty() { return }
  given = Set.of(@warning_texts())
  for warning in others {
    message = warning.text()
    if not given.has(message) { @warn(message) }
  }
}

pub fn Findings.warning_texts(self) -> List<Text> { @warnings.map(warning => warning.text()) }

pub fn Findings.numbered_titles(self) -> List<Text> {
  @warnings.filter_map(warning => if warning is :title_number(title) { title } else { none })
}
