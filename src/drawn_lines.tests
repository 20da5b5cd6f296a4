// The pieces that generated texts are made of, where the tests of several subjects draw them.
import ./bends { Degrees }
import ./samples { right, right_cells, sharp, titles }

pub table ListLine | text: Str {
  heading          | "Part: Lid"
  no_name          | "Part:"
  note             | "Tray"
  bend             | right
  header           | titles
  bare_header      | "angle,flange,thickness,punch,die"
  row              | "Lid,{right_cells}"
  bare_row         | right_cells
  nameless_row     | ",{right_cells}"
}

// How Lid's list begins, and its first bend as that has to be written.
pub table Opening    | start: Str                                      | bend: Str {
  heading            | "Part: Lid\n"                                   | right
  heading_and_header | "Part: Lid\nangle,flange,thickness,punch,die\n" | right_cells
  header             | "{titles}\n"                                    | "Lid,{right_cells}"
}

// What may come between a part's bends.
pub table Between | text: Str {
  nothing         | ""
  blank_line      | "\n"
  note            | "Deburr\n"
  counted_note    | "Rev: 50\n"
  quantity        | "Qty: 50\n"
  order_list      | "Part,Qty\nFoot,5\n"
  dashes          | "---\n"
  signature       | "-- \n"
  empty_quotation | ">\n"
  quoted_note     | "> Any news?\n"
}

pub type Betweens = List<Between> where it.size <= 3

pub fn gap_text(gap: [Between]) -> Text { gap.map(between => between.text).join("") }

pub type PartName = lid | tray

// What customers write. In a test, any of these may follow any other.
pub table Passage | has_bend: Bool | text: Str {
  blank           | false          | ""
  note            | false          | "Rev: 50"
  quantity        | false          | "Qty: 10, 25, 50, 100"
  order_list      | false          | "Part,Qty\nLid,5"
  sender          | false          | "From: the drawing office"
  lid_heading     | false          | "Part: Lid"
  tray_heading    | false          | "Part: Tray"
  good_bend       | true           | right
  bad_bend        | true           | "Bend: angle 90"
  bare_values     | true           | "45, 20, 2, P1, V12"
  quoted_bend     | true           | "> {sharp}"
  lid_table       | true           | "{titles}\nLid,45,25,2,P1,V12"
  quoted_table    | true           | "> part  angle  flange  thickness  punch  die\n> Foot  90  60  4  P3  V32"
}

pub type Passages = List<Passage> where it.size <= 8

pub fn passages_text(passages: [Passage]) -> Text {
  passages.map(passage => "{passage.text}\n").join("")
}

// What one version of a body may say of a part. `angles` are its bends, if it's read in full.
pub table Telling | has_list: Bool | angles: List<Degrees> | text: Str {
  absent          | false          | []                    | ""
  mention         | false          | []                    | "Part: @\n"
  square          | true           | [90]                  | "Part: @\nBend: angle 90, #\n"
  sharp           | true           | [45]                  | "Part: @\nBend: angle 45, #\n"
  two             | true           | [90, 45]              | "Part: @\nBend: angle 90, #\nBend: angle 45, #\n"
  swapped         | true           | [45, 90]              | "Part: @\nBend: angle 45, #\nBend: angle 90, #\n"
  introduced      | true           | [90]                  | "Part: @\nPart: @\nBend: angle 90, #\n"
  wrapped         | true           | []                    | "Part: @\nBend: angle 90, #\nBend: angle 45,\n#\n"
}

pub fn Telling.of(self, name: Str) -> Text {
  @text.replace("@", name).replace("#", "flange 25, thickness 2, punch P1, die V12")
}

pub fn Telling.is_full(self) -> Bool { not @angles.is_empty() }

// The HTML has its names in capitals, so a part's spelling shows which version was chosen.
pub data Tellings { in_text: Telling, in_page: Telling }

pub const told_names: List<Text> = ["lid", "tray", "clip"]

// What one version of a body may give as a part's quantity.
pub table Count | written: Str? {
  nothing       | none
  few           | "10"
  many          | "250"
  unknown       | "TBC"
}

pub data Counted { telling: Telling, count: Count }

pub fn Counted.of(self, name: Str) -> Text {
  written = @count.written else return @telling.of(name)
  if @telling is :absent { "" } else { "{@telling.of(name)}Qty: {written}\n" }
}
