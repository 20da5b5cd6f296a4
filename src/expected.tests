// The pieces of the quotes that the tests expect, for the example shop.

pub const earlier_warning = "a bend list in earlier mail wasn't read"
pub const struck_reason = "some of its list is struck out or hidden"
pub const disagreement = "the body's plain and HTML versions give it different bends"
pub const stray_in_table = "a line of its table can't be read, and may be one of its bends"

pub fn heading(subject: Str, number: Int = 1) -> Text {
  "Quote {number}\n  From     (none)\n  Subject  {subject}\n  Date     (none)\n"
}

pub const light_group = "Setups\n  Light  punch P1, die V12  600 s\nGroup 1: Light\n"

pub const both_setups =
  "Setups\n  Light  punch P1, die V12   600 s\n  Heavy  punch P3, die V32  1200 s\n"

pub const light_and_gooseneck = "Setups\n  Light      punch P1, die V12  600 s\n"
  + "  Gooseneck  punch G2, die V12  840 s\nGroup 1: Light + Gooseneck\n"

// The rows of times for a quote with one option.
pub fn times_of(setup: Int, bending: Int) -> Text {
  total = setup + bending
  figures = ["{setup} s", "{bending} s", "{total} s", "{(total + 59) / 60} min"]
  width = figures.map(figure => figure.size).max() else 0
  labels = ["Setup     ", "Bending   ", "Total     ", "Rounded up"]
  [0, 1, 2, 3].map(at => "  {labels[at]}  {figures[at].pad_start(width)}\n").join("")
}

// The end of a quote with the Light station's setup and these rows of unreadable parts.
pub fn with_unreadable(rows: [Text], bending: Int) -> Text {
  "Unreadable parts\n{rows.map(row => "  {row}\n").join("")}"
    + "Time, without the unreadable parts\n{times_of(600, bending)}"
}

pub fn untimed(name: Str) -> Text { "  \"{name}\" has no quantity, and is timed as one piece\n" }

pub fn unread_numbers(column_titles: [Text]) -> Text {
  column_titles.map(title => "  the number in the title \"{title}\" wasn't read\n").join("")
}

// The whole quote for one Lid with one bend.
pub fn lid_quote(number: Int, subject: Str = "(none)") -> Text {
  "{heading(subject, number)}{light_group}  Lid  1 bend x 17 s  17 s\nTime\n{times_of(600, 17)}"
}

pub const notes_warning = "Warnings\n  the column \"Notes\" wasn't read\n"

pub const many_lids = "  Lid  250 pcs x 1 bend x 17 s  4250 s\n"

// The end of a quote of 40 Clips, with this reason that Lid is unreadable, and any warnings.
pub fn clips_without_lid(reason: Str, warnings: Str = "") -> Text {
  "{light_group}  Clip  40 pcs x 1 bend x 17 s  680 s\nUnreadable parts\n  Lid  {reason}\n"
    + "{warnings}Time, without the unreadable parts\n{times_of(600, 680)}"
}
