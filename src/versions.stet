// Reads a body's plain and HTML versions, and chooses the one to quote.
import ./bends { Part }
import ./comparing
import ./findings { Findings }
import ./lines
import ./part_names { name_key, unnamed }
import ./repeats
import ./replies { EarlierMail }
import ./struck_parts { Reading, Struck }

// A version's lines, which are empty if the body lacks that version.
pub data Source { text: Text, is_damaged: Bool }

// What a version holds, above any mark of earlier mail.
pub data Version { is_plain: Bool, is_damaged: Bool, found: Findings, struck: Struck? }

pub fn Version.numbered_titles(self) -> List<Text> {
  if @struck is some(struck) { struck.numbered_titles } else { @found.numbered_titles() }
}

// Returns the version to quote, with what the other one shows of its parts and of earlier lists.
pub fn read(take plain: Source, take html: Source, is_reply: Bool) -> Version {
  if not is_reply {
    return choose(version_of(plain, is_plain: true), version_of(html, is_plain: false))
  }

  (text, page) = replies.with_same_mark(take plain.text, take html.text)
  read_reply(
    Source { text, is_damaged: plain.is_damaged },
    Source { text: page, is_damaged: html.is_damaged },
  )
}

fn version_of(source: Source, is_plain: Bool) -> Version {
  claim result.is_plain == is_plain and result.is_damaged == source.is_damaged
  claim result.found == struck_parts.read(source.text).found
    and result.struck == struck_parts.read(source.text).struck

  Reading { found, struck } = struck_parts.read(source.text)
  Version { is_plain, is_damaged: source.is_damaged, found, struck }
}

fn read_reply(plain: Source, html: Source) -> Version {
  spec text = replies.split(plain.text)
  spec page = replies.split(html.text)
  claim if text.1?.has_list == true or page.1?.has_list == true {
    result.found.warnings.has(:message("a bend list in earlier mail wasn't read"))
  }

  // If both show where earlier mail begins, the parts depend only on what's above that.
  claim if text.1 is not none and page.1 is not none {
    above = choose(
      version_of(Source { text: text.0, is_damaged: plain.is_damaged }, is_plain: true),
      version_of(Source { text: page.0, is_damaged: html.is_damaged }, is_plain: false),
    )

    result.found.parts == above.found.parts
      and result.found.spare_mentions == above.found.spare_mentions
  }

  (as_plain, below_plain) = split_version(plain, is_plain: true)
  (as_html, below_html) = split_version(html, is_plain: false)
  var body = match (below_plain, below_html) {
    (some(earlier), none) => choose_with_one_mark(as_plain, as_html, earlier)
    (none, some(earlier)) => choose_with_one_mark(as_html, as_plain, earlier)
    else => choose(as_plain, as_html)
  }

  if below_plain?.has_list == true or below_html?.has_list == true {
    body.found.warn("a bend list in earlier mail wasn't read")
  }

  body
}

fn split_version(source: Source, is_plain: Bool) -> (Version, EarlierMail?) {
  (text, earlier) = replies.split(source.text)
  (version_of(Source { text, is_damaged: source.is_damaged }, is_plain), earlier)
}

fn choose(take as_plain: Version, take as_html: Version) -> Version {
  spec text = old as_plain
  spec page = old as_html

  // The parts are those of the higher version, compared with the other once strikes are refused.
  claim if text.is_plain and not page.is_plain {
    in_text = text.refusing(text.struck, page.struck)
    in_page = page.refusing(text.struck, page.struck)
    compared = if page.rank() > text.rank() {
      comparing.compare_parts(in_page, in_text).found
    } else {
      comparing.compare_parts(in_text, in_page).found
    }

    result.found.parts == compared.parts and result.found.spare_mentions == compared.spare_mentions
  }

  if as_html.rank() > as_plain.rank() {
    combine(as_html, as_plain)
  } else {
    combine(as_plain, as_html)
  }
}

// `earlier` is what's below the marked version's mark. The other has no trace of where that begins.
fn choose_with_one_mark(
  take marked: Version,
  take unmarked: Version,
  earlier: EarlierMail,
) -> Version {
  repeats.drop_strikes(edit unmarked, earlier)
  repeats.drop_mentions(edit unmarked, earlier)
  repeats.drop_titles(edit unmarked, earlier)
  if unmarked.rank() > marked.rank() and not repeats.has_list(unmarked, earlier) {
    return combine(unmarked, marked)
  }

  repeats.drop_lists(edit unmarked, marked, earlier)
  combine(marked, unmarked)
}

// Lists count first, since a plain version often loses a table's columns, and no number of mentions
// may outweigh one. A strike comes next, since the version that hides it may spell the struck
// part's name another way. The plain version wins a tie.
fn Version.rank(self) -> (Int, Bool, Int, Bool) {
  named = @found.parts.filter(part => part.name != unnamed)
  names = Set.of(named.map(part => name_key(part.name)))
  (@found.parts.count(part => part.has_list()), @struck is not none, names.size, @is_plain)
}

fn combine(take chosen: Version, take other: Version) -> Version {
  (in_plain, in_html) = if chosen.is_plain {
    (chosen.struck, other.struck)
  } else {
    (other.struck, chosen.struck)
  }

  compared = other.refusing(in_plain, in_html)
  var body = comparing.compare_parts(chosen.refusing(in_plain, in_html), compared)
  comparing.compare_titles(edit body, compared)
  body
}

// What's struck out in either version is refused in both, so that neither can stand in for it.
fn Version.refusing(take self, in_plain: Struck?, in_html: Struck?) -> Version {
  @found = struck_parts.refuse(take @found, in_plain?.parts else [])
  @found = struck_parts.refuse(take @found, in_html?.parts else [])
  self
}

// Whether both texts have earlier mail, below the same lines of their own.
pub spec fn differ_only_in_earlier_mail(text: Str, other: Str) -> Bool {
  (all, others) = (lines.tidy(text).lines(), lines.tidy(other).lines())
  any at in 0..all.size {
    replies.has_first_mark_at(all, at)
      and replies.has_first_mark_at(others, at)
      and all[..at] == others[..at]
  }
}

// Whatever earlier mail holds, in either version of a reply's body, the body has the same parts.
pub proof fn earlier_mail_changes_no_part(text: Str, page: Str, other_text: Str, other_page: Str) {
  require differ_only_in_earlier_mail(text, other_text)
  require differ_only_in_earlier_mail(page, other_page)
  claim if parts_of_reply(text, page) returns parts
      and parts_of_reply(other_text, other_page) returns others {
    parts == others
  }
}

fn parts_of_reply(text: Str, page: Str) -> (List<Part>, List<Part>) {
  body = read_reply(Source { text, is_damaged: false }, Source { text: page, is_damaged: false })
  (body.found.parts, body.found.spare_mentions)
}
