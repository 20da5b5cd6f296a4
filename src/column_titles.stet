// Tells what a table's column holds, by its title.
import unicode
import ./csv_cells
import ./fields { Field }
import ./quantities

// A margin has no title either, but is left of all that do.
pub type Column =
  | part
  | quantity(title: Text)
  | value(Field)
  | numbered(Field)
  | other(name: Text)
  | untitled
  | margin

const name_titles: List<Text> = ["part", "part name", "part number", "part no", "part #", "name"]

const decoration = ascii_set("*.: ")
const around_field_unit = ascii_set("()[] ")
const around_quantity_unit = ascii_set("()[]#. ")

pub fn columns_for(titles: [Text]) -> List<Column> {
  var columns = titles.map(title => column_for(title))
  for edit column in columns {
    if column is not :untitled { break }
    column = :margin
  }

  columns
}

fn column_for(title: Str) -> Column {
  if csv_cells.is_empty(title) { return :untitled }
  words = words_in(title)
  if name_titles.has(words) { return :part }
  if is_quantity(words) { return :quantity(title) }
  if field_for(words) is some(field) { :value(field) } else { :other(title) }
}

// A numbered column, such as "Angle 2", has no say in whether its line is a header, so it's only
// told from other columns after that.
pub fn with_number(column: Column) -> Column {
  if column is :other(title) and numbered_field_for(words_in(title)) is some(field) {
    return :numbered(field)
  }

  column
}

fn words_in(title: Str) -> Text { title.lower_ascii().replace("_", " ").trim_chars(decoration) }

// Whether these words are a quantity's label, with or without a whole number and a unit, as "qty 2"
// and "qty (pcs)" are.
fn is_quantity(words: Str) -> Bool {
  (label, rest) = unicode.split_prefix_where(words, c => c is 'a'..='z')
  if not quantities.is_label(label) { return false }
  (before, _, after) = cut_at_number(rest)
  is_quantity_unit(before) and is_quantity_unit(after)
}

// Returns the field for a title such as "flange (mm)". A title with any other unit has none.
pub fn field_for(title: Str) -> Field? {
  (field, rest) = try fields.split_label(title)
  if is_unit_of(field, rest) { field } else { none }
}

// Returns the field for a title that has a whole number too, such as "angle 2" or "flange (mm)2".
fn numbered_field_for(title: Str) -> Field? {
  (field, rest) = try fields.split_label(title)
  (before, number, after) = cut_at_number(rest)
  if number != "" and is_unit_of(field, before) and is_unit_of(field, after) { field } else { none }
}

fn is_quantity_unit(text: Str) -> Bool {
  quantities.is_unit_or_nothing(text.trim_chars(around_quantity_unit))
}

fn is_unit_of(field: Field, text: Str) -> Bool {
  field.is_unit_or_nothing(text.trim_chars(around_field_unit))
}

pub fn number_in(title: Str) -> Text { cut_at_number(title).1 }

// A body's two versions are compared by these, since one may have a title in *bold*.
pub fn numbers_in(titles: [Text]) -> Set<Text> { Set.of(titles.map(title => number_in(title))) }

// Returns the text before the first run of digits, those digits, and the text after them.
fn cut_at_number(title: Str) -> (Str, Str, Str) {
  (before, rest) = unicode.split_prefix_where(title, c => c is not '0'..='9')
  (digits, after) = unicode.split_prefix_where(rest, c => c is '0'..='9')
  (before, digits, after)
}
