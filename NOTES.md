# Notes

## Open questions
- **Should a title's number give its warning if only the body's other version shows it?** The ticket gives that warning in the same places as a column's, which only comes from the chosen version. But it also says that such a number is never dropped without one, and the cells under it count in either version. So it's given, after the body's other warnings.

## Rules that must always hold
1. No station's setup is charged twice in an option of a quote, and a setup is charged exactly when a quoted part uses it.
2. In each option, a part's time is exactly its pieces times its bends times the rate for its thickness. Nothing is rounded until that option's total.
3. No bend is put on a station that can't make it. If no station can, its part is on the unreadable list.
4. Every part read from a request is in exactly one group or on the unreadable list, and never in both.
5. Parts that can share a setup do: no other choice of stations makes the quoted parts with less setup time.
6. Every request gets a quote, and a part with a bend that couldn't be read is never quoted on its other bends.
7. Nothing in a reply's earlier mail changes the quote's parts or times, and a bend list there is never left out without a warning.
8. Mentioning a part that's listed elsewhere never changes its bends, and changes the quote's total only by its quantity. But it may move a shared setup between subtotals, since groups are in the order that their parts are first named, and the first group that uses a station pays for it.
9. A part is never quoted on only some of the bends in its table's rows.
10. No bend that's hidden by `display:none` in a `style` attribute, or by the `hidden` attribute, is ever charged.
11. A part that both versions of a body read in full is quoted only if they agree.
12. A part that's given a quantity is quoted on just that quantity, or is unreadable. But a part that's listed only in the body's other version is left out with its warning, even if it has a quantity there.
13. How many pieces are wanted never changes a quoted part's stations or group.
14. In each option, a group's subtotal is exactly its `Setup` row plus its parts' times, and the subtotals add up to the total.
15. `--subtotals` only adds those two rows to each group, and widens its columns to fit. Without it, no quote has them.
16. No value in a table that's read is dropped without a warning or a refusal.
17. A heading and a cell with the same text are charged as one part.
18. A merged-down cell, or a line break in a quoted cell, never gets a part quoted on other bends or pieces than its table shows. The exception is a cell whose marks may be stray, where a line that reads by itself isn't joined to the one above. So a quoted note whose last line is `Part 2` is taken for a heading.
19. A number in a quantity's title is never dropped without a warning, and that warning changes no part, group or time.

In a body with two versions, rules 6 and 9 are about the version that the part goes by.

## Other rules
- Every message is a request, even one that's marked deleted or has no list. Only a mail server's own folder data, as the first message, is skipped. A Content-Length field is ignored.
- Lengths are millimeters, with a decimal point and up to 4 places. Angles have up to 3. Inches, gauges and decimal commas make a part unreadable.
- A part is unreadable if its list has a value, a bend or its name struck out in HTML, even if the body's plain version is the one that's read. A strike is `<s>`, `<strike>`, `<del>` or `line-through` in a style, or in a rule for a class such as `.old` or `td.old`, on the text or on anything around it, and is shown as `~`. Text with Unicode's stroke (U+0336) counts too. A struck-out note, or mention with no quantity, only gives a warning.
- Hidden text and raised digits are shown as `~` too. The `hidden` attribute counts whatever the element's style says. A raised digit counts even if the one before it is raised too.
- A flange has to be above 0, but doesn't affect the station or the time.
- Punch and die names match whatever the case of their ASCII letters.
- A part is unreadable if it has no bends, its bends differ in thickness, or its thickness has no rate. It adds no time, and no setup.
- Of choices with the same setup time, the one with the fewest stations wins. Among the stations that are set up, a part stays at one if it can.
- In a request, one name is one part, whatever its case. A part that's listed twice is counted once with a warning, or is unreadable if the lists differ. It keeps the spelling and the place in the order that it first had.
- Names are matched without what a heading drops: its `Part`, bold asterisks and separators at either end. Quotation marks around a name don't count either. So the cells `1` and `Part 1` are one part. A cell such as `Lid (qty 5)` names Lid only if the request gives Lid that quantity.
- A line whose part cell is like `Part: Lid` is a row if its bend can be read, or in an order list its quantity.
- A mention never counts as a list, and notes beside it are warnings. A heading isn't a mention if it's in damaged text, or has a line under it that can't be read, or a note that has the shape of a bend's bare values.
- A line that could be a bend but can't be read makes the part before it unreadable, even if it's prose such as "Bend radius 2 mm". So does a bend that's separated from the part's earlier ones by other text.
- Whether a line could be a bend is judged by its numbers and field names. Bare values such as `45 25 2 P1 V12` count wherever they stand, if four of the five look like an angle, a flange, a thickness, a punch and a die in that order, if all five do in any order, or if they're five words that begin with the three sizes. Any five values count if only blank lines part them from a list, or in a note between a heading and its bends. Up to five lines in a row, each with a digit, count if together they have that shape or name three fields, and a line that's only a field's label may come between them. A bend that's described only in words, such as "the same on the other side", gives a warning if it directly follows a list, and is otherwise taken for prose.
- A line that begins with `Part` isn't a heading if it has five values and a bend's shape, not counting a readable quantity.
- In a table with a part column, a bad cell makes its own part unreadable. A line that doesn't fit the columns makes all of the table's parts unreadable, since it could belong to any.
- A column's number may stand before or after its unit, as in `Flange (mm) 2`. A numbered column doesn't count toward the three fields that make a line a header.
- A row that leaves cells off its end fits the columns only if its first value for each field can be read, since it may have lost a separator.
- A line that fits a table's columns is a row, even after a note or a blank line, unless there it has no digit and ends like a sentence.
- A value with no title counts wherever a quantity would, so it refuses its part from either version of a body. A ditto mark there is a value.
- A ditto mark outside a part column isn't followed, so one in place of a bend's value makes its part unreadable. In a table with two part columns, a row's name is made of those that aren't empty or a ditto mark.
- A quoted cell may have spaces around it, and its closing mark has to end the cell. It runs over lines only in a table's row, a header or a heading, and never out of a cell in HTML. Quotation marks mean nothing where spaces part the columns.
- A quoted cell's marks may be stray if the opening one may be a ditto mark, or the closing one that or an inch mark. A line reads by itself if it's a whole row, a header, a heading or a bend.
- A row that adds no bend below merged cells still gives its quantity, and its values with no title. A ditto mark isn't a name of its own.
- A cell that's merged across counts under the first title that it covers, unless its row has a cell for each title. A header's merged cells only take up room. A row with too few cells, none of them merged down, doesn't fit if its part cell is merged across, as a total's is, or if a header's cell reaches into it.
- A table with no part column belongs to the `Part:` line before it, which may have empty cells beside it. Bends with no name at all are unreadable, as "(no name)".
- An attached message is known by its type, or a name that ends in `.eml`. Encoded ones are read up to ten deep, and a deeper one gives a warning.
- Notes beside a part, other columns, and attachments that aren't text are listed as warnings.
- Lists in quoted reply text (`>`) aren't read, and give a warning.
- The marks that begin earlier mail have to be in the case that README.md gives, but may have spaces around them, even in format=flowed text, and may be struck out. In HTML, `From:` and `Sent:` may be paragraphs or a table's rows that follow each other.
- If one version of a reply's body has a mark, the other's earlier mail begins at the same place, though its mark is in `*bold*`, or has up to three other lines, besides blank ones, between `From:` and `Sent:`.
- Earlier mail holds a bend list if any line outside its headers could be a bend, even a quoted one, in either version of the body. A heading alone isn't a list.
- The plain version of a body is read, unless its HTML version has more lists outside earlier mail, or as many lists and either a strike or more names. But a version with no mark isn't read if it has a list that the other shows to be in earlier mail.
- If only the chosen version has a mark, the other's lists for a name that's listed in earlier mail are compared only up to as many as the chosen one has above its mark, and not if earlier mail has the same list.
- Two versions agree on a part if they give the same five values for each bend, in the same order. A version that lists a part twice reads it in full if it reads both lists, so a second, different list in either version makes the part unreadable.
- A version that only mentions a part has it, but can't read it. A part that goes by the HTML keeps the plain version's spelling and place, and the quote then has the HTML's warnings too, since the plain version may have missed a note.
- All the parts in a text whose transfer encoding is damaged, or that lacks its closing MIME boundary, are unreadable, even in an attached message. A byte that isn't valid in the text's charset is just read as U+FFFD.
- Asterisks in a heading are taken for bold and dropped, except between two ASCII letters or digits, or two spaces.
- A quantity's line may have a bullet, bold asterisks or a spreadsheet's empty cells, as a heading may. But one that ends in a single comma can't be read, since it may have been wrapped, unless it's in a heading where the label has a cell of its own.
- In a heading, a quantity's label has to begin a word. A dash, a slash or a colon before it is dropped, as separators are. A name may begin with the label, but `Part: Qty: 5` has no name.
- The lines around a quantity are read as if it weren't there, except that it ends an order list. It still follows a bend across another quantity or a row of empty cells, but not a row of dashes, and it may follow a bend that can't be read. An unreadable one that belongs to no part is read as any other line is.
- A quantity's unit may be in any case, with or without a space before it. Two quantities are the same if they have the same numbers in the same order.
- A fault in a part's list is given as its reason before a fault in its quantity, and a quantity that can't be read before different ones.
- A bend list's row may leave a quantity's cell off its end, but an order list's row needs its first one. A row of an order list with no name, or a ditto mark, gives its quantity to the part above.
- In HTML, an order list's rows are those below its header in the same table, even if each cell is a paragraph.
- An order list ends a mention, and a bend below it is parted from any bends above it. A row of empty cells ends the list as a blank line does, and the line after it warns as it would after a bend list.
- A quantity in the version of a body that isn't chosen counts as a mention, so its part is unreadable if nothing that's read lists it, unless rule 12 leaves it out. That quantity still counts if the request has the part elsewhere. If that version is damaged, and the chosen one gives the part no quantity, the part is unreadable.
- If only one version of a reply has a mark, a quantity in the other is taken for earlier mail if it's under a mention and earlier mail gives the part the same one, or if it's with a list that may be earlier. A list is matched by its bends alone.
- A body's two versions are matched by their titles' numbers, so one that both have gives only the chosen version's warning. If only one version of a reply has a mark, a title in the other is taken for earlier mail if a quantity's title there has the same number.
- A title that's struck out or hidden may give the warning of a column that wasn't read, in place of its number's.
- The `x` that ends a name such as `Lid x250` may be in either case. The warnings of parts with no quantity are in the parts' order.
- A part's name is shown up to 100 columns wide.
- Each tab in a customer's text is shown as one space, and any other control character as U+FFFD.
