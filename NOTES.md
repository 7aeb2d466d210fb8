# Notes

## Rules that must always hold
These hold as a list and by headings, with or without labels by nickname. A full name never includes the nickname. Which lines are children's, which words are a name and where a row splits go by the other rules, whose limits README.md gives.

1. Two children never get the same label unless their full names match.
2. Children whose full names match are flagged, and nobody else is flagged for that.
3. A label has no more of a surname than it takes to tell the child from every classmate.
4. A name comes back spelled as it was pasted, with its accents, hyphens and capitals. A nickname on a label is spelled as it is on the record.
5. `Family, Given` is read that way, whatever the rest of the list does.
6. A child with one name is accepted.
7. No line vanishes: each one that isn't blank comes back as a pupil or as a skipped line.
8. A few known family names never turn a long list around without flags, in either order.
9. When a paste is read by its headings, every filled cell of a child's row comes back on that child's record, under its own heading.
10. A paste with no heading row gets the same answer both ways.
11. A label only uses a nickname if the office asks for that, and asking changes nothing but the labels.

## Other rules
These add to README.md's reading rules, and use its terms.

### Lines
- `A.` is a mark if the lines that have a period run A, B, C, and no two of them in a row have the same capital. Otherwise, and always in a cell, it's an initial.
- A single name isn't skipped as a sentence if a tab, a bar, a comma, a colon, a semicolon, a dash or a bracket other than `<` sets its note off.
- A name that's kept is flagged as maybe not a pupil if it has a word of a title, ends in a colon, or would be skipped as email without its mark.
- In counting the other names that put a line in doubt, those that share a line count as one. One whose line would be skipped but for a tag, as in `1. Room 12 - Pat Jones`, only counts against a bullet.
- A bullet's indent is the space straight before it, so it starts after any `>`. A tab counts as eight spaces, and an invisible mark as none.
- A tag is one of three things:
  - It's a title that ends at a colon. If a name follows the colon, this outranks the others, as in `New student - Second Grade: Ann Lee`. `New student - Cy Ray: has glasses` gives Cy.
  - It's one known note word or "New student", in any case, with a dash or a colon and then a full name. That's two or more words that aren't a title, don't begin with a note word, and have none in small letters but particles. `Sari, IEP` counts as one. A line that would be skipped both with and without its tag, such as `Class: Mrs. Jones`, is skipped whole.
  - It's whatever is set off before the name on a marked line that would be skipped otherwise.
- Where children share a line, each record's source is just its part. Between semicolons, every piece has to be a full name. Between commas, one may also be a single name, which a note word, a suffix or an initial isn't.
- With at least two commas, an "and" or "&" before the last name counts as another, if it stands as a word of its own, in any case. One in brackets or quotes doesn't, and nor does one that reads as part of the last child's note, as in `Cy Ray - sits with Ann and Bo`.

### Order
- Names with capitals or a known family name at one end vote. An order is clear if it leads by two votes and has twice the other's. Family first also needs the votes of at least half of the names that have two or more words and no comma, or else that same margin with only its votes from capitals. So does given first, where two or more voting names begin with a family name in capitals.
- If no order is clear, the pattern is family first if most names have a comma, and otherwise goes by the votes, with a tie going to given first. If most names may not be pupils, and they point to family first, an assumed order becomes weak.
- Unless the pattern is clear, a name that a known family name reads family first is flagged. So is one that's read given first that way, where two or more voting names begin with a family name in capitals.
- Two capitals that end in J or have no vowel (AJ, KC) are a given name, and no sign of order. NG is a family name.
- Only a line that's skipped, or flagged as maybe not a pupil, is an order hint. It counts wherever it stands and whatever the votes are, and if a list has both kinds, each has its effect.
- A hint's order is that of its first two words for a part of a name, such as "Last" and "First". Apart from "Name", "Student" and "Pupil", any words between them have to stand straight before the first as well, as in `Legal Last,Legal First`. Such a line is skipped or flagged wherever it would be without them.
- In a hint, "first grade" is ignored, in any case, with spaces or a hyphen between its words. Straight after a word such as "Last", it takes a single space. So `Last,First,Grade` gives an order.

### Names and notes
- A known family name doesn't show where to split `Ana Paz Soto` or `Mary Ann Smith`, since Soto may be just a part of hers. Capitals do, unless they may have left a part out, as in `Sean O BRIEN` and `José ORTEGA Y GASSET`.
- With a capital, `La` is only a particle straight after `de`, and `Le` never is.
- With no comma, tab or bar, two or more particles straight before a final family name in capitals belong to it, as in `Sofia De La CRUZ`. Just one doesn't, so `An Van TRAN` is An Van. The first word always stays a given name, as in `Al De La CRUZ`. The split is flagged if any of those particles has a capital.
- A given name of one letter is flagged, as in `Emma Smith, F`, unless it's written as in `J. Hall` or `Hall, J.`, or is the whole line.
- `J.R.` is never a suffix, and nor is `JR` or `SR` after a single name, as in `Smith, JR`. In `John Smith, JR` it's a suffix, but flagged, since `Paz Soto, JR` looks the same.
- Double quotes around the first cell of a row, or around the one after a single name, as in `Hall, "Bobby"`, hold a name and not a nickname. `"Bobby" Hall` has the one name Hall, and is flagged.
- In `García López, juan` and `Paz Soto, New`, the last word is a note, and the line is flagged.
- A known note word in capitals before a full name with small letters, as in `NEW Ann Lee`, is a note, and the line is flagged. A comma straight after it makes it a family name.
- After a name of one word that has small letters, and then a comma, a tab or a bar, a known note word in capitals begins a note, and may end in a period. Any other given name that begins with a known note word after such a separator is kept and flagged, as in `Ayu, Vegetarian`, `BUDI, IEP` and `de la Cruz, IEP`.
- A note word that a dash joins to a name is flagged in any case and in any part of the full name, including a table's given, middle and family cells.
- A name seems to end in a code if its last word ends in two capitals, as `SpED` and `McCOY` do, and isn't a suffix or initials with periods. It's flagged if that word follows a word of the given name that has small letters, as in `PARK, Ava GATE`. It's also flagged after two or more words that have small letters and aren't particles.
- Without a comma, that second kind is spared if the word is a known family name, or if more than half of the other pupils have a family name that stands out in capitals. Those include pupils with one name or a comma, but not those read by two columns.
- A note is flagged if it may hold a child: if it has two capitalized words in a row, or a capitalized name begins it or follows a tab, a semicolon, a number or a bullet in it.

### Tables
- Only the ASCII comma, bar and double quote shape cells, and any kind of space after a line's first comma keeps its commas from separating. A tab or a bar in a quoted heading doesn't choose the separator.
- Where bars separate cells and the heading row doesn't begin with one, a bar that begins a row ends an empty first cell, unless the row has more bars than the heading row. A bar at the end counts, but one that quotes protect doesn't. Any other bar at either end of a line is an outer one, so `| Sari |` isn't a row under `| First | Last |`.
- A cell is trimmed inside its quotes too. Quotes that close before the cell ends, as in `"Bobby" Hall`, stay in it and protect nothing.
- An empty cell of a heading row is a heading, even at the end. Filled cells beyond the last heading come back with empty headings.
- A line of only tabs is blank, and isn't among the skipped lines.
- In a table's row, "Student" or "Pupil" only starts a new table from the given or family column, or else the whole-name one.
- A whole-name column never stands in for a table's given and family columns, even where those are empty.
- A mark is taken off a cell that's read as a whole name, and off a given or family cell that begins its row.
- Children who share a whole-name cell each get all of the row's cells, and its middle name and nickname. So each record's source is the whole row.
- In two filled name cells, suffixes, middle initials, digits, symbols and what's set off are treated as on a line, but no tag is cut off and no word is a note for its meaning. A suffix that's the only name in its cell is that name, as `JR` may be.
- A comma doesn't reorder such a cell, so `Stone, Liam` gets the cubby "Stone Liam". Unless only a suffix follows the comma, the child is flagged for where the name ends.
- If one of two filled name cells has no name in it, such as `-` or `(none)`, the other is the child's only name, and is the given name. If neither has, the row is skipped.
- A middle or nickname cell is taken just as it's written, even if it's a filler. So by nickname, `Katherine (Kate)` beside `n/a` is "Katherine".

### Labels
- When names are compared, `´` counts as an apostrophe, so `O´Brien` matches `O'Brien`.
- A label that would need more than 64 characters of a family name has the whole family name.
- Spaces around a filler don't make it a nickname.
- When children who go by the same name move on to their next possible labels, so does a classmate whose label one of those then matches. Nobody else's label changes.
- Children whose full names match are flagged even if their nicknames tell them apart. With the same nickname they share a label, such as "Bobby Hall".

### The small caller
- `cubbies` reads tables by their headings. It shows their other columns after the label, and prints its headings again where a table has different ones. It leaves out the pattern if any name was read by two columns.
