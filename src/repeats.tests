import ./drawn_lines { Counted, Telling, Tellings, told_names }
import ./expected { disagreement, earlier_warning, struck_reason }
import ./mail
import ./messages { above_earlier, plain, two_versions }
import ./outlines { flaws_in }
import ./samples { lid_of, list_of, part_named }

test "earlier mail is left out, with a warning, even if only one version of the body shows it" {
  clear = above_earlier(list_of("Tray"), list_of("Lid"))
  unclear = each(
    clear.replace("From: Ann", "From: Ann\non behalf of Bo"),
    above_earlier(list_of("Tray"), "A table that has lost its columns"),
  )

  (text, page) = each((clear, unclear), (unclear, clear))
  versions = two_versions(text, page)
  request = mail.read("Subject: Re: a\n{versions}")
  expect request.parts == [part_named("Tray")] and request.warnings == [earlier_warning]
}

test "a revised part isn't taken for earlier mail in a version that has no mark" {
  text = above_earlier("See the table.", list_of("Lid").replace("90", "45"))
  versions = two_versions(text, list_of("Lid"))
  request = mail.read("Subject: Re: a\n{versions}")
  expect request.parts == [part_named("Lid")] and request.warnings == [earlier_warning]
}

test "earlier mail isn't compared, though only one version shows where it begins" (
  own: [Telling; 3],
  earlier: [Tellings; 3],
) {
  // Foot shows which version repeats earlier mail. The others may be garbled in either.
  var new = "", below_mark = list_of("Foot"), unmarked = list_of("Foot")
  for at, name in told_names {
    new += own[at].of(name)
    if earlier[at].in_text.has_list and earlier[at].in_page.has_list {
      below_mark = earlier[at].in_text.of(name) + below_mark
      unmarked = earlier[at].in_page.of(name) + unmarked
    }
  }

  (clear, unclear) = (above_earlier(new, below_mark), new + unmarked)
  (text, page) = each((clear, unclear), (unclear, clear))
  expect mail.read("Subject: Re: a\n{two_versions(text, page)}")
    == mail.read("Subject: Re: a\n{plain(clear)}")
}

test "a reply's own parts are compared, though only one version shows where earlier mail begins" {
  earlier = Telling.sharp.of(each("Lid", "Foot"))
  text = above_earlier(list_of("Lid"), earlier)
  page = Telling.two.of("Lid") + each("", earlier)
  expect flaws_in("Subject: Re: a\n{two_versions(text, page)}") == [disagreement]
}

test "earlier mail gives no quantity, though only one version shows where it begins" (
  own: [Counted; 3],
  earlier: [Counted; 3],
) {
  // Foot shows which version repeats earlier mail.
  new = [0, 1, 2].map(at => own[at].of(told_names[at])).join("")
  below_mark = [0, 1, 2].map(at => earlier[at].of(told_names[at])).join("") + list_of("Foot")
  (clear, unclear) = (above_earlier(new, below_mark), new + below_mark)
  (text, page) = each((clear, unclear), (unclear, clear))
  expect mail.read("Subject: Re: a\n{two_versions(text, page)}")
    == mail.read("Subject: Re: a\n{plain(clear)}")
}

test "an earlier quantity adds and spoils no part, though only one version has the mark" {
  (in_clear, in_unclear) = each(
    ("Part: Lid\nQty: 250\nPart: Tray\nQty: 5", "Part: Lid\nQty: 250\nPart: Tray\nQty: 5"),
    ("Part: Lid\nQty: 250", "Part: Lid\nQty: 2\u{336}50"),
    ("Part,Qty\nLid,250\nTray,5", "Part,Qty\nLid,250\nTray,5"),
    (list_of("Lid"), "{list_of("Lid")}Qty: 250"),
    ("{list_of("Foot")}A garbled list", "{list_of("Foot")}{list_of("Lid")}Qty: 250"),
  )

  own = "{list_of("Lid")}Qty: 500\n"
  (clear, unclear) = (above_earlier(own, in_clear), own + in_unclear)
  (text, page) = each((clear, unclear), (unclear, clear))
  expect mail.read("Subject: Re: a\n{two_versions(text, page)}").parts == [lid_of([:breaks([500])])]
}

test "a strike on a reply's new quantity counts, though its list repeats earlier mail" {
  text = above_earlier("{list_of("Lid")}Qty: 500", "{list_of("Lid")}Qty: 250")
  page = "{list_of("Lid")}Qty: <s>500</s>"
  expect flaws_in("Subject: Re: a\n{two_versions(text, page)}") == [struck_reason]
}

test "a reply's new quantity counts, though it's only in the version that has no mark" {
  earlier = "{list_of("Lid")}Qty: 250\n"
  own = each("{list_of("Lid")}Qty: 500\n", "Part: Lid\nQty: 500\n{list_of("Lid")}")
  (clear, unclear) = (above_earlier(list_of("Lid"), earlier), own + each("", earlier))
  (text, page) = each((clear, unclear), (unclear, clear))
  expect mail.read("Subject: Re: a\n{two_versions(text, page)}").parts == [lid_of([:breaks([500])])]
}
