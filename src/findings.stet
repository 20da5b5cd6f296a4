// What reading a text, a body or a whole message has found.
import ./bends { Part }
import ./column_titles
import ./marks { quoted }

pub data Findings {
  parts: List<Part> = [],
  warnings: List<Text> = [],         // what the estimator should look at, though it spoiled no part
  spare_mentions: List<Part> = [],   // these count only if the request has a part of that name
  numbered_titles: List<Text> = [],  // the quantities' titles whose numbers have been warned of
}

pub fn Findings.append(edit self, more: Findings) {
  @parts.extend(more.parts)
  @warnings.extend(more.warnings)
  @spare_mentions.extend(more.spare_mentions)
  @numbered_titles.extend(more.numbered_titles)
}

fn number_warning(title: Str) -> Text { "the number in the title {quoted(title)} wasn't read" }

pub fn Findings.warn_of_number(edit self, title: Str) {
  @warnings.push(number_warning(title))
  @numbered_titles.push(title)
}

// A body's two versions are compared by these, since one may have a title in *bold*.
pub fn Findings.title_numbers(self) -> Set<Text> {
  Set.of(@numbered_titles.map(title => column_titles.number_in(title)))
}

// Takes the titles of a body's other version, and warns of each whose number has no warning here.
pub fn Findings.warn_of_numbers_in(edit self, others: [Text]) {
  claim @parts == old @parts and @spare_mentions == old @spare_mentions

  if others.is_empty() { return }
  (numbers, given) = (@title_numbers(), Set.of(@warnings))
  for title in others {
    if not (numbers.has(column_titles.number_in(title)) or given.has(number_warning(title))) {
      @warn_of_number(title)
    }
  }
}

// Drops the titles that have one of these numbers, with their warnings.
pub fn Findings.drop_titles(edit self, numbers: Set<Text>) {
  claim @parts == old @parts and @spare_mentions == old @spare_mentions

  repeated = @numbered_titles.filter(title => numbers.has(column_titles.number_in(title)))
  dropped = Set.of(repeated.map(title => number_warning(title)))
  @numbered_titles.retain(title => not numbers.has(column_titles.number_in(title)))
  @warnings.retain(warning => not dropped.has(warning))
}
