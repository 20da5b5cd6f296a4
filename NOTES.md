# Notes

## Rules that must always hold
1. In each option of a quote, a station's setup is charged once if a quoted part uses it, and otherwise not at all.
2. In each option, a part's time is exactly its pieces times its bends times the rate for its thickness. Nothing is rounded until that option's total.
3. No bend is put on a station that can't make it. If no station can, its part is on the unreadable list.
4. Every request gets a quote, and every part read from it is in exactly one group or on the unreadable list.
5. Parts that can share a setup do: no other choice of stations makes the quoted parts with less setup time. How many pieces are wanted never changes a quoted part's stations or group.
6. A part is never quoted on only some of its bends, whether one couldn't be read or is in another of its table's rows. Nor does a merged-down cell, or a line break in a quoted cell, get it quoted on other bends or pieces than its table shows. The exception is a cell whose marks may be stray, where a line that reads by itself isn't joined to the one above.
7. A part that both versions of a body read in full is quoted only if they agree. Otherwise, having all of its bends is judged by the version that it goes by.
8. A part that's given a quantity is quoted on just that quantity, or is unreadable. But a part that's listed only in the body's other version is left out with its warning, even if it has a quantity there.
9. No value in a table that's read is dropped without a warning or a refusal. A number in a quantity's title is never dropped without a warning, whichever version of a body has it, and that warning changes no part, group or time.
10. No bend that's hidden by `display:none` in a `style` attribute, or by the `hidden` attribute, is ever charged.
11. Nothing in a reply's earlier mail changes the quote's parts or times, and a bend list there is never left out without a warning.
12. A heading and a cell with the same text are charged as one part. Mentioning a part that's listed elsewhere never changes its bends, and changes the quote's total only by its quantity. But it may move a shared setup between subtotals, since groups are in the order that their parts are first named.
13. In each option, a group's subtotal is exactly its `Setup` row plus its parts' times, and the subtotals add up to the total. `--subtotals` only adds those two rows to each group, and widens its columns to fit.

## Other rules
### Messages
- Every message is a request, even one that's marked deleted or has no list. Only a mail server's own folder data, as the first message, is skipped. A Content-Length field is ignored.
- An attached message is known by its type, or a name that ends in `.eml`, and is a reply only by its own subject. Encoded ones are read up to ten deep, and a deeper one gives a warning.
- All the parts in a text whose transfer encoding is damaged, or that lacks its closing MIME boundary, are unreadable, even in an attached message. Damage in a reply's earlier mail refuses the reply's own parts. A byte that isn't valid in the text's charset is just read as U+FFFD.

### Bends
- Lengths have a decimal point and up to 4 places, and angles have up to 3. Inches, gauges and decimal commas make a part unreadable. A flange has to be above 0, but doesn't affect the station or the time. Punch and die names match whatever the case of their ASCII letters.
- A line that could be a bend but can't be read makes the part before it unreadable, even if it's prose such as "Bend radius 2 mm". So does a bend that's separated from the part's earlier ones by other text. Bends with no name at all are unreadable, as "(no name)".
- Whether a line could be a bend is judged by its numbers and field names. Bare values such as `45 25 2 P1 V12` count wherever they stand, if four of the five look like an angle, a flange, a thickness, a punch and a die in that order, if all five do in any order, or if they're five words that begin with the three sizes. Any five values count if only blank lines part them from a list, or in a note between a heading and its bends. Up to five lines in a row, each with a digit, count if together they have that shape or name three fields, and a line that's only a field's label may come between them. A bend in words alone gives a warning if it directly follows a list.

### Headings and names
- A line that begins with `Part` isn't a heading if it has five values and a bend's shape, not counting a readable quantity. One whose part cell is like `Part: Lid` is a row if its bend can be read, or in an order list its quantity.
- A heading or a quantity's line may have a bullet, a spreadsheet's empty cells or bold asterisks. An asterisk is kept between two ASCII letters or digits, or two spaces.
- Names are matched without what a heading drops: its `Part`, bold asterisks and separators at either end. Quotation marks around a name don't count either, so the cells `1` and `Part 1` are one part. A cell such as `Lid (qty 5)` names Lid only if the request gives Lid that quantity. A part keeps the place in the order that it first had.
- A heading isn't a mention if it's in damaged text, or has a line under it that can't be read, or a note that has the shape of a bend's bare values.

### Tables
- In a table with a part column, a bad cell makes its own part unreadable. A line that doesn't fit the columns makes all of the table's parts unreadable, since it could belong to any. A table with no part column belongs to the heading before it.
- A line that fits the columns is a row, even after a note or a blank line, unless there it has no digit and ends like a sentence. A row that leaves cells off its end fits only if its first value for each field can be read. A bend list's row may leave off a quantity's cell, but an order list's row needs its first one.
- A column's number may stand before or after its unit, as in `Flange (mm) 2`. A numbered column doesn't count toward the three fields that make a line a header.
- The ditto marks are `"`, `“`, `”`, `''`, `〃` and `ditto`, in any case. Only one in a part column is followed. In a quantity's column it gives none, under no title it's a value, and in place of a bend's value it makes its part unreadable. With two part columns, a row's name is made of those that aren't empty or a ditto mark.
- A quoted cell may have spaces around it, and its closing mark has to end the cell. It runs over lines only in a row, a header or a heading, and never out of a cell in HTML. Quotation marks mean nothing where spaces part the columns. They may be stray if the opening one may be a ditto mark, or the closing one that or an inch mark, and a line reads by itself if it's a whole row, a header, a heading or a bend.
- Below merged cells, a row with no name or bend's value of its own adds no bend, but still gives its quantity and its values with no title. A ditto mark isn't a name of its own.
- A cell that's merged across counts under the first title that it covers, unless its row has a cell for each title. A header's merged cells only take up room. A row with too few cells, none of them merged down, doesn't fit if its part cell is merged across, as a total's is, or if a header's cell reaches into it.

### Quantities
- A quantity's line belongs to the heading above if it comes before that part's first bend, or follows a bend, even an unreadable one, with only blank lines, rows of empty cells or other quantities between. Anywhere else, a readable one gives a warning, and an unreadable one is read as any other line is. The lines around a quantity are read as if it weren't there, except that it ends an order list.
- In a heading, the label has to begin a word. It ends the name, and all the rest is the quantity. A dash, a slash or a colon before it is dropped, as separators are. A name may begin with the label, but `Part: Qty: 5` has no name.
- A unit may be in any case, with or without a space before it. A quantity that ends in a single comma can't be read, since it may have been wrapped, unless it's in a heading where the label has a cell of its own. Two quantities are the same if they have the same numbers in the same order.
- An order list has part and quantity columns, but fewer than three of a bend's fields. Each row mentions its part, and one with no name, or a ditto mark, gives its quantity to the part above. In HTML, its rows are those below its header in the same table, even if each cell is a paragraph.
- An order list ends at a blank line, a row of empty cells or a line that doesn't fit, and the line after it warns as it would after a bend list. It ends a mention above it, and a bend below it is parted from any bends above.
- A value with no title counts wherever a quantity would, so it refuses its part from an order list, and from either version of a body.

### Strikes
- A strike is `<s>`, `<strike>`, `<del>`, or `line-through` in a style or in a rule for a class such as `.old` or `td.old`, on the text or on anything around it. Text with Unicode's stroke (U+0336) counts too, and so does text that's hidden as in rule 10. The `hidden` attribute counts whatever the element's style says. A digit in `<sup>` counts if it directly follows a digit, even a raised one. Each is shown as `~`.
- A strike refuses a part if it's on a value, a bend, a quantity or the name of its list. A struck-out note, or mention with no quantity, only gives a warning. A struck-out title may give the warning of a column that wasn't read, in place of its number's.

### A body's two versions
- The plain version is chosen, unless the HTML has more lists outside earlier mail, or as many lists and either a strike or more names. But a version with no mark of earlier mail isn't chosen if it has a list that the other shows to be earlier.
- The versions are compared by part name, outside earlier mail. One reads a part in full if it's undamaged, has bends for it, and reads all of its lists. They agree if they give the same five values for each bend, in the same order, so a second, different list in either makes the part unreadable.
- If the chosen plain version has a part but can't read it, or only mentions it, and the HTML reads it in full, it goes by the HTML. Strikes and damage still refuse it. It keeps the plain version's spelling and place, and the quote then has the HTML's warnings too.
- If the chosen version lacks a part that the other reads in full, it's left out with a warning, though its quantity there still counts if the request has the part elsewhere. Any other quantity there counts as a mention, so its part is unreadable if nothing that's read lists it. If that version is damaged, and the chosen one gives the part no quantity, the part is unreadable.
- Titles are matched by their numbers, so one that both versions have gives only the chosen version's warning. One that only the other has is warned of after the chosen version's warnings. Everything else goes by the chosen version.

### Earlier mail
- A reply's `Re:` may be in any case, but a mark has to be in the case that README.md gives. A mark may have spaces around it, even in format=flowed text, and may be struck out. In HTML, `From:` and `Sent:` may be paragraphs or a table's rows that follow each other.
- If one version has a mark, the other's earlier mail begins at the same place, though its mark is in `*bold*`, or has up to three other lines, besides blank ones, between `From:` and `Sent:`.
- Earlier mail holds a bend list if any line outside its headers could be a bend, even a quoted one, in either version. A heading alone isn't a list.
- If only the chosen version has a mark, the other's lists for a name that's listed in earlier mail are compared only up to as many as the chosen one has above its mark, and not if earlier mail has a list with the same bends.
- If only one version has a mark, a quantity in the other is taken for earlier mail if it's under a mention and earlier mail gives the part the same one, or if it's with a list that may be earlier. So is a title, if a quantity's title there has the same number.

### The quote
- Of choices with the same setup time, the one with the fewest stations wins. Among the stations that are set up, a part stays at one if it can.
- A fault in a part's list is given as its reason before a fault in its quantity, and a quantity that can't be read before different ones.
- The `x` that ends a name such as `Lid x250` may be in either case, with a space after it or not. The warnings of parts with no quantity are in the parts' order.
- A part's name is shown up to 100 columns wide. Each tab in a customer's text is shown as one space, and any other control character as U+FFFD.
