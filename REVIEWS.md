# Reviews
Each review describes the code as it was then. Since fixed: the first one's bugs 1 to 3, and bug 4 in HTML; the second one's bug 1; and quantities in a heading or under `Qty (pcs)`. The owner has settled that the other findings stay, as the limits that README.md gives.

## 2027-01-07, at d3ff739
I read all of the code, and ran about 100 made-up mailboxes through the built tool. They tried the edges of ranges and quantities, tables in text, CSV and HTML, charsets, nested messages, replies, a body's two versions, hidden text, the same list twice, other mail programs' separators, and a mailbox that's cut short, linked or fed the tool's own output.

Nothing was wrong in the arithmetic. With 400 random shops, the totals matched a separate model's, the subtotals added up, and `--subtotals` changed nothing else. Nothing panicked. The slowest run took 2 s, among a 40 MB attachment, 10,000 attachments, 50,000 nested tables and 48 stations with the same tools.

Each case below uses examples/shop.json. BEND stands for `Bend: angle 90, flange 25, thickness 2, punch P1, die V12`.

### Bugs, worst first
**1. What's in a column with no title is dropped, with no warning.** A spreadsheet writes such columns when one title is merged across several.

    Part,Angle,Flange,Thickness,Punch,Die,,,,,
    Lid,90,25,2,P1,V12,135,12,2,G2,V12

- Right: Lid is unreadable, by rule 9 in NOTES.md, or at least there's the warning that NOTES.md promises for other columns.
- Got: Lid on 1 bend, 617 s, exit code 0. Its two bends would take 1474 s.
- The same happens to `Lid,90,135,25,12,2,P1,V12` under `Part,Angle,,Flange,,Thickness,Punch,Die`, and to a note such as `CANCELLED`. Price breaks are lost too: `Lid,10,50,100` under `Part,Qty,,` is quoted as just 10 pcs, with exit code 0.

**2. A part that's both pasted and attached can be charged twice, with no warning,** though the customer wrote its name the same way in both. The body is three lines: `Part 1`, `Qty: 250` and BEND. The attached CSV is:

    Part,Angle,Flange,Thickness,Punch,Die,Qty
    Part 1,90,25,2,P1,V12,250

- Right: 4850 s, and the warning that it's listed twice. NOTES.md says that one name is one part, and that's how `Part: Lid` and `Lid` come out.
- Got: two parts, `1` and `Part 1`, for 9100 s and exit code 0.
- A name with two spaces in it does the same. Put `Lid&nbsp; left` in the cell of an HTML table, and `Lid  left` in the attached CSV, and that's 9100 s and exit code 0 too.
- An order list misses its part in the same way. With `Part 1` and BEND, and then `Part,Qty` and `Part 1,250`, part `1` is timed as one piece, and `Part 1` is unreadable for having no bends.

**3. A merged cell in an HTML table shifts the cells of the row below, and they're quoted.** Lid and Clip are each listed with BEND, above this order list:

    <table><tr><td>Part<td>Material<td>Qty<td>Rev
    <tr><td>Lid<td rowspan=2>S275<td>100<td>1
    <tr><td>Clip<td>500<td>2</table>

- Right: Clip is 500 pcs, for a total of 10800 s, or is unreadable, by rule 12.
- Got: Clip is 2 pcs, for a total of 2334 s. The only warnings say that Material and Rev weren't read, so nothing points at the quantity.

**4. A row that leaves out its part's name can be lost from the part, which is still quoted.** This needs the tools to come first, and a last column such as `Qty`:

    Part  Punch  Die  Angle  Flange  Thickness  Qty
    Lid   P1     V12  90     25      2          10
          G2     V12  135    12      2          10

- Right: Lid has two bends, or is unreadable, by rules 6 and 9. README.md says that an empty part cell continues the part above.
- Got: Lid is quoted on 1 bend, for 770 s. A part named `G2` is unreadable, since "no station has punch V12 and die 135".
- An HTML table does the same if Lid's cell has `rowspan=2`.

**5. A mailbox that's cut off in the middle of a line is quoted as if it were whole.** Its last message is plain text with no MIME parts: `Part: Lid`, two bends and `Qty: 2500`. Cut the file just after `Qty: 25`.
- Right: Lid is unreadable, or there's a warning, since an mbox never ends inside a line. A multipart message that's cut at the same place gets both.
- Got: 25 pcs, exit code 0. A cut between the two bends gives 1 bend, with exit code 0 too, though that's harder to tell from a whole file.

**6. Parts that stand side by side in HTML get each other's bends.** A table has two columns, and each cell is a paragraph. The first row is `Part: Lid` and `Part: Clip`, and the second has a bend for each.
- Right: each has one bend, or both are unreadable.
- Got: Clip is quoted on both bends, and Lid is unreadable for having none.

**7. Some struck-out or hidden bends are charged,** in HTML that mail programs seldom write. Put either of these below `Part: Clip<br>BEND<br>`:
- `<div class=o>BEND</div><style>.o{text-decoration:line-through}</style>`, where the rule comes after the text.
- `<p><b hidden></p><p>BEND</p>`, where a browser carries the open `<b>` into the next paragraph.
- Right: Clip is unreadable, by NOTES.md's rule on strikes and by rule 10.
- Got: Clip on 2 bends, exit code 0.

### For the owner to decide
These follow from limits that README.md or NOTES.md names. Each was tried, and gives a wrong quote with exit code 0, unless it says otherwise.

Quoted too low:
- **A labeled quantity beside a heading becomes part of the name.** The CSV line `Part:,Lid,Qty:,250`, or the HTML cells `Part: Lid` and `Qty: 250`, are timed as one piece. This one looks the most likely in real mail.
- **Other quantities are missed too:** an order list titled `Part,Qty (pcs)`, `Qty: 1,000` above the first heading, `Part: Lid (250 off)`, "250 of each", and a new quantity typed into a reply's earlier mail.
- **A quantity can be the wrong one,** with a warning about something else. `Qty: 50` just above `Part: Clip` goes to the part before. Under `Part  Qty  Rev`, parted by spaces, a row with no quantity takes its Rev as one.
- **A bend can be left out:** one that only the HTML has and that can't be read, or `Gooseneck V12 2 25 45` below a note, or "And the same on the other side" after a blank line. A `2nd angle` column, or a `>` bend below a note, only warns.
- **A header that's repeated inside a part's rows,** as at a page break, leaves the part quoted on the rows above it. The rows below are "(no name)" if their part cell is empty, or are "counted once" if they have the same bends. The exit code is 1.

Quoted too high:
- **Earlier mail is charged again** under `[EXTERNAL] RE:`, or below "On Tuesday, Ann wrote:" in HTML that has no `<blockquote>`.
- **Bends are charged that the customer struck out or hid** by `tr.old td`, by a class with `display:none`, or by `visibility:hidden`. So are struck ones whose part has another name in a plain version with more lists, though the exit code is then 1.
- **A list that's pasted as `Part 1: Lid` and attached as `Lid`** is two parts.

Other wrong answers:
- **A digit that's raised by `vertical-align:super`** joins its number, so 15⁰ is quoted as 150°.
- **One part can be split in two.** A row whose part cell is `-` or `same` is a part of that name. Under `Part No,Name`, the rows `100,Lid` and `100,` are two parts.
- **With `--subtotals`, a mention moves a shared setup from one billed line to another.** Lid's group is 617 s, but 17 s once a cover note says `Part: Channel`. The total stays right. This is the open question in NOTES.md.

## 2027-01-07, a second review, at 06f7379
The code is as it was at d3ff739, so the bugs above still stand. I read the code apart from its tests, and ran about 200 made-up mailboxes through the built tool, looking where the review above didn't. They tried CSV's quoting, names in other charsets, unusual MIME trees, tables that follow each other, lines that resemble a header, style rules, mailboxes joined together, odd numbers in the shop's file, and shops with many stations.

Nothing panicked, and no time was wrong for the parts as they were read. The shop's file was read exactly or refused. Digests, uuencoded files, Apple Mail's nesting, UTF-16, Excel's style sheets and a spreadsheet's million empty rows were all handled.

Each case uses examples/shop.json unless it says otherwise, and BEND is as above.

### Bugs, worst first
**1. A line break in a CSV cell splits one part in two, or joins two parts.** Spreadsheets write such cells, and this is valid CSV:

    Part,Angle,Flange,Thickness,Punch,Die,Notes
    "Lid",90,25,2,"P1","V12",""
    "Lid",135,12,2,"G2","V12","deburr
    first"

- Right: Lid has two bends, for 1474 s, or is unreadable, by rule 9 in NOTES.md.
- Got: Lid is quoted on 1 bend, for 617 s. A second part, `"Lid"`, is unreadable, since no station has its tools. The exit code is 1.
- If only the names have quotation marks, both halves are quoted, in different groups. That happens to a name such as `2" clip`. A note such as `near 2" hole`, written with no quoting, splits `"Lid"` too.
- With the break in the name, the rows for `"Lid⏎(zinc)"` and `"Clip⏎(zinc)"` become one part, `(zinc)"`, with both bends. Lid and Clip are only in warnings.

**2. A name with letters outside ASCII can make two parts one, or one part two, with no warning.** Attach this CSV in Windows-1252, typed as `text/csv; charset=utf-8`:

    Part,Angle,Flange,Thickness,Punch,Die
    Bracket ½,90,25,2,P1,V12
    Bracket ¾,90,25,2,P1,V12

- Right: two parts of one bend each, or both unreadable. NOTES.md lets a bad byte be read as U+FFFD, but no owner would want a part to vanish for that.
- Got: one part, `Bracket �`, on 2 bends, with exit code 0. Any two Russian names of the same length, in Windows-1251, are joined too. If just the first row has a quantity, the other's bend is charged that many times.
- The reverse needs no wrong label. Paste `Part: Kątownik`, `Qty: 250` and BEND, and attach the same list in Windows-1250, as `text/csv` with no charset. It's quoted as `Kątownik` and `K¹townik`, for 9100 s in place of 4850 s, with exit code 0.
- A character that can't be seen does the same: U+200E, U+200B or `&shy;` in the pasted name. With U+200E the quote has two rows that both say `Lid`. This is close to bug 2 above.

**3. In HTML, an order list runs on into the next table.** Lid and Clip are each listed with BEND, above these:

    <table><tr><td>Part<td>Qty<tr><td>Lid<td>100</table>
    <table><tr><td>Part<td>Thickness<tr><td>Clip<td>2</table>

- Right: Clip has no quantity, and gets that warning. NOTES.md says that an order list's rows are "those below its header in the same table". That's the answer with a `<br>` between the tables.
- Got: Clip is quoted as 2 pcs, and a part named `Part` is unreadable. The exit code is 1.
- If the second table is `Part` and `Finish`, each part in it is unreadable, as in `its quantity "Zinc" can't be read`. That's so even if the plain version has both tables right.

**4. An attached `.eml` file that's typed `text/plain` is read as bare text.** NOTES.md says that an attached message is known by its type or by that name. Both cases are right if it's typed `application/octet-stream`.
- The body lists Lid with BEND, and `m.eml` lists Clip with BEND, in a base64 body. Right: both parts, for 634 s. Got: only Lid, for 617 s, with no warning and exit code 0.
- `m.eml` has the subject `RE: x`, and lists Lid above `-----Original Message-----` and Clip below it. Right: only Lid, with a warning, by rule 7. Got: both are charged, with exit code 0.

**5. A line with a bend or a heading in it can be taken for a table's header, and the part above is then quoted wrongly.** Put either of these below `Part: Lid` and BEND. The only warnings are of columns that weren't read.
- `Angle | : | 135 | Flange | : | 12 | Thickness | : | 2 | Punch | : | G2 | Die | : | V12`, or an HTML row with an empty cell between each label and its value. Right: Lid has two bends, or is unreadable, by rule 6. Got: Lid on 1 bend.
- `Part: Clip,Angle,Flange,Thickness,Punch,Die`, after a blank line and above the row `,135,12,2,G2,V12`. Right: the bend is Clip's, or Lid is unreadable. Got: Lid on both bends, and Clip is in no group and not on the unreadable list.

**6. A stray end tag uncovers a hidden or struck-out bend, which is charged.** Like bug 7 above, it needs HTML that mail programs seldom write. I went by HTML's parsing rules, with no browser to check.
- `Part: Lid<br>BEND<br><span><div hidden></span>BEND</div>`. A browser ignores that `</span>`.
- A `</div>` in a cell of a `display:none` row, whose table is in a `<div>`, does the same. So does `</font>` in a struck-out paragraph, where the `<font>` began before it.
- Right: Lid is unreadable, by rule 10 and the rule on strikes. Got: Lid on 2 bends, exit code 0.

**7. A request for 20 parts can take minutes, in a shop with many stations for one pair of tools.** The shop has three presses. Each has a station for each of six angles in each of five thicknesses, so there are 90, all with P1, V12 and 600 s. Each part has one bend, with an angle and thickness of its own.
- Right: a moment, since any press will do for each part, whatever the others use.
- Got: 19 s for 18 parts, and 165 s for 20. I stopped 21 parts after six minutes. Two presses and 30 parts took 86 s. No later request is quoted meanwhile.

### For the owner to decide
Each was tried. It follows from a limit that README.md or NOTES.md names, or an owner might want it so. The exit code is 0 unless it says otherwise.

- **An order list's total becomes a quantity.** With the rows `Lid,100`, `Clip,` and `,100`, Clip is quoted as 100 pcs, with no warning that it has none.
- **A table with no part column is charged twice if it's pasted twice** under one heading. So are lines numbered `Bend 1`, `Bend 2`, `Bend 1`, `Bend 2`. And `Bend 1` and `Bend 3` are quoted with no word of the missing one.
- **A part column with an unknown title gives every row to the heading above.** Under `Part: Lid` and `Qty: 250`, a table titled `Part ID` with rows for Lid and Clip is 250 Lids of 2 bends. `Item` does the same. There's only the warning of that column, with exit code 1.
- **A name and a number on two lines are two parts.** With `Part name: Lid`, `Qty: 250`, `Part No: 100` and BEND, part `100` is timed as one piece, and Lid is unreadable, with exit code 1.
- **A quantity is lost with no warning** if it's indented by `<blockquote>` in a body that's only HTML. It joins the part's name if it's parted from the heading by U+2028, or by a line break under `white-space:pre-wrap`.
- **A quantity goes to the wrong part** in a reply that says `Part: Clip`, `> Part: Lid` and `Qty: 500`. Clip gets it.
- **Other digits join a quantity.** `250<sub>1</sub>` is 2501 pcs, and a form's `<select>` of 10 or 50 is 1050 pcs.
- **A struck-out bend is charged** if its rule is inside `@media`, or is for `div`, `#id` or two classes at once. It's also charged from the plain version if the HTML has the list in one cell of a five-cell layout row, though the exit code is then 1.
- **The rest of a body that a mail server has moved into `ATT00001.txt` is read as a new text.** The part that it cuts is quoted on its first bends, and a reply's earlier mail there is charged. The exit code is 1.
- **A whole list or request can be skipped with no warning, in rare mail.** The first request is skipped if it has an `X-IMAP` header, whoever sent it. And of two plain texts in one `multipart/alternative`, only the last is read, even if it's an inline file.
