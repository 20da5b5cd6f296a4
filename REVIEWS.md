# Reviews

## 2027-01-07, at d3ff739
I read all of the code, and ran about 100 made-up mailboxes through the built tool. They tried the edges of ranges and quantities, tables in text, CSV and HTML, charsets, nested messages, replies, a body's two versions, hidden text, the same list twice, other mail programs' separators, and a mailbox that's cut short, linked or fed the tool's own output.

Nothing was wrong in the arithmetic. With 400 random shops, the totals matched a separate model's, the subtotals added up, and `--subtotals` changed nothing else. Nothing panicked. The slowest run took 2 s, among a 40 MB attachment, 10,000 attachments, 50,000 nested tables and 48 stations with the same tools.

Each case below uses examples/shop.json. BEND stands for `Bend: angle 90, flange 25, thickness 2, punch P1, die V12`.

### Bugs, worst first
**1. What's in a column with no title is dropped, with no warning.** A spreadsheet writes such columns when one title is merged across several.

    Part,Angle,Flange,Thickness,Punch,Die,,,,,
    Lid,90,25,2,P1,V12,135,12,2,G2,V12

- Right: Lid is unreadable, by rule 9 in NOTES.md, or at least there's the warning that NOTES.md promises for other columns.
- Got: Lid on 1 bend, 617 s, exit code 0. Its two bends would take 1474 s.
- The same happens to `Lid,90,135,25,12,2,P1,V12` under `Part,Angle,,Flange,,Thickness,Punch,Die`, and to a note such as `CANCELLED`. Price breaks are lost too: `Lid,10,50,100` under `Part,Qty,,` is quoted as just 10 pcs, with exit code 0.

**2. A part that's both pasted and attached can be charged twice, with no warning,** though the customer wrote its name the same way in both. The body is three lines: `Part 1`, `Qty: 250` and BEND. The attached CSV is:

    Part,Angle,Flange,Thickness,Punch,Die,Qty
    Part 1,90,25,2,P1,V12,250

- Right: 4850 s, and the warning that it's listed twice. NOTES.md says that one name is one part, and that's how `Part: Lid` and `Lid` come out.
- Got: two parts, `1` and `Part 1`, for 9100 s and exit code 0.
- A name with two spaces in it does the same. Put `Lid&nbsp; left` in the cell of an HTML table, and `Lid  left` in the attached CSV, and that's 9100 s and exit code 0 too.
- An order list misses its part in the same way. With `Part 1` and BEND, and then `Part,Qty` and `Part 1,250`, part `1` is timed as one piece, and `Part 1` is unreadable for having no bends.

**3. A merged cell in an HTML table shifts the cells of the row below, and they're quoted.** Lid and Clip are each listed with BEND, above this order list:

    <table><tr><td>Part<td>Material<td>Qty<td>Rev
    <tr><td>Lid<td rowspan=2>S275<td>100<td>1
    <tr><td>Clip<td>500<td>2</table>

- Right: Clip is 500 pcs, for a total of 10800 s, or is unreadable, by rule 12.
- Got: Clip is 2 pcs, for a total of 2334 s. The only warnings say that Material and Rev weren't read, so nothing points at the quantity.

**4. A row that leaves out its part's name can be lost from the part, which is still quoted.** This needs the tools to come first, and a last column such as `Qty`:

    Part  Punch  Die  Angle  Flange  Thickness  Qty
    Lid   P1     V12  90     25      2          10
          G2     V12  135    12      2          10

- Right: Lid has two bends, or is unreadable, by rules 6 and 9. README.md says that an empty part cell continues the part above.
- Got: Lid is quoted on 1 bend, for 770 s. A part named `G2` is unreadable, since "no station has punch V12 and die 135".
- An HTML table does the same if Lid's cell has `rowspan=2`.

**5. A mailbox that's cut off in the middle of a line is quoted as if it were whole.** Its last message is plain text with no MIME parts: `Part: Lid`, two bends and `Qty: 2500`. Cut the file just after `Qty: 25`.
- Right: Lid is unreadable, or there's a warning, since an mbox never ends inside a line. A multipart message that's cut at the same place gets both.
- Got: 25 pcs, exit code 0. A cut between the two bends gives 1 bend, with exit code 0 too, though that's harder to tell from a whole file.

**6. Parts that stand side by side in HTML get each other's bends.** A table has two columns, and each cell is a paragraph. The first row is `Part: Lid` and `Part: Clip`, and the second has a bend for each.
- Right: each has one bend, or both are unreadable.
- Got: Clip is quoted on both bends, and Lid is unreadable for having none.

**7. Some struck-out or hidden bends are charged,** in HTML that mail programs seldom write. Put either of these below `Part: Clip<br>BEND<br>`:
- `<div class=o>BEND</div><style>.o{text-decoration:line-through}</style>`, where the rule comes after the text.
- `<p><b hidden></p><p>BEND</p>`, where a browser carries the open `<b>` into the next paragraph.
- Right: Clip is unreadable, by NOTES.md's rule on strikes and by rule 10.
- Got: Clip on 2 bends, exit code 0.

### For the owner to decide
These follow from limits that README.md or NOTES.md names. Each was tried, and gives a wrong quote with exit code 0, unless it says otherwise.

Quoted too low:
- **A labeled quantity beside a heading becomes part of the name.** The CSV line `Part:,Lid,Qty:,250`, or the HTML cells `Part: Lid` and `Qty: 250`, are timed as one piece. This one looks the most likely in real mail.
- **Other quantities are missed too:** an order list titled `Part,Qty (pcs)`, `Qty: 1,000` above the first heading, `Part: Lid (250 off)`, "250 of each", and a new quantity typed into a reply's earlier mail.
- **A quantity can be the wrong one,** with a warning about something else. `Qty: 50` just above `Part: Clip` goes to the part before. Under `Part  Qty  Rev`, parted by spaces, a row with no quantity takes its Rev as one.
- **A bend can be left out:** one that only the HTML has and that can't be read, or `Gooseneck V12 2 25 45` below a note, or "And the same on the other side" after a blank line. A `2nd angle` column, or a `>` bend below a note, only warns.
- **A header that's repeated inside a part's rows,** as at a page break, leaves the part quoted on the rows above it. The rows below are "(no name)" if their part cell is empty, or are "counted once" if they have the same bends. The exit code is 1.

Quoted too high:
- **Earlier mail is charged again** under `[EXTERNAL] RE:`, or below "On Tuesday, Ann wrote:" in HTML that has no `<blockquote>`.
- **Bends are charged that the customer struck out or hid** by `tr.old td`, by a class with `display:none`, or by `visibility:hidden`. So are struck ones whose part has another name in a plain version with more lists, though the exit code is then 1.
- **A list that's pasted as `Part 1: Lid` and attached as `Lid`** is two parts.

Other wrong answers:
- **A digit that's raised by `vertical-align:super`** joins its number, so 15⁰ is quoted as 150°.
- **One part can be split in two.** A row whose part cell is `-` or `same` is a part of that name. Under `Part No,Name`, the rows `100,Lid` and `100,` are two parts.
- **With `--subtotals`, a mention moves a shared setup from one billed line to another.** Lid's group is 617 s, but 17 s once a cover note says `Part: Channel`. The total stays right. This is the open question in NOTES.md.
