# Notes

## Rules that must always hold
The first eight hold for both ways of reading a paste, as a list and by its headings. The first ten hold with or without labels by nickname, and a full name never includes the nickname. Which lines are children's, which words are a name and where a row splits go by the other rules, whose limits README.md gives.

1. Two children never get the same label unless their full names match.
2. Children whose full names match are flagged, and nobody else is flagged for that.
3. A label has no more of a surname than it takes to tell the child from every classmate.
4. A name comes back spelled as it was pasted, with its accents, hyphens and capitals.
5. `Family, Given` is read that way, whatever the rest of the list does.
6. A child with one name is accepted.
7. No line vanishes: each one that isn't blank comes back as a pupil or as a skipped line.
8. A few known family names never turn a long list around without flags, in either order.
9. Every filled cell of a child's row comes back on that child's record, under its own heading.
10. A paste with no heading row gets the same answer both ways.
11. A label only uses a nickname if the office asks for labels by nickname.
12. Asking for them changes nothing but the labels.
13. A nickname on a label is spelled as it is on the record.

## Other rules
- Double quotes around the first cell of a row, or around the one after a single name, as in `Hall, "Bobby"`, hold a name and not a nickname. `"Bobby" Hall` has the one name Hall, and is flagged.
- When names are compared, `´` counts as an apostrophe, so `O´Brien` matches `O'Brien`.
- A label that would need more than 64 characters of a family name has the whole family name.
- A line that's flagged as maybe not a pupil has no say in the list's order, unless every line is. If most lines are, and they point to family first, an assumed order becomes weak.
- Lines with capitals or a known family name at one end vote on the list's order. An order is clear if it leads by two votes and has twice the other's. Family first also needs the votes of at least half of the names that have two or more words and no comma, or else that same margin with only its votes from capitals. So does given first, where two or more voting names begin with a family name in capitals. Failing that, it's family first if most names have a comma, and otherwise goes by the votes, with a tie going to given first.
- Where two or more voting names begin with a family name in capitals, and the pattern is given first but not clear, a name that a known family name reads that way is flagged as a guess too.
- A heading such as `Last Name, First Name` makes the pattern family first, whatever the votes. It doesn't make it clear, so the lines that rest on it alone are flagged.
- A heading such as `First,Last` leaves the pattern alone. Wherever it is in the list, each name that's read by its comma is flagged as a guess, even if another heading puts family names first.
- Only a line that's skipped, or flagged as maybe not a pupil, counts as either heading. When a paste is read by its headings, a table's heading row doesn't.
- A heading's order is that of its first two words for a part of a name, such as "Last" and "First". Apart from "Name", "Student" and "Pupil", any words between them have to stand straight before the first as well, as in `Legal Last,Legal First`. Such a line is skipped or flagged wherever its plain form would be.
- In finding that order, "first grade" is ignored, in any case, with spaces or a hyphen between its words. Straight after a word such as "Last", it takes a single space. So `Last,First,Grade` gives an order.
- With no comma or column, two or more particles straight before a final family name in capitals belong to it, as in `Sofia De La CRUZ`. The first word always stays a given name, as in `Al De La CRUZ`. The split is flagged if any of those particles has a capital.
- Two capitals that end in J or have no vowel (AJ, KC) are a given name, and no sign of order. NG is a family name.
- A given name of one letter is flagged, as in `Emma Smith, F`, unless it's written as in `J. Hall` or `Hall, J.`, or is the whole line.
- `J.R.` is never a suffix, and nor is `JR` or `SR` after a single name, as in `Smith, JR`. In `John Smith, JR` it's a suffix, but flagged, since `Paz Soto, JR` looks the same.
- A known note word in capitals before a full name with small letters, as in `NEW Ann Lee`, is a note, and the line is flagged. A comma straight after it makes it a family name.
- After a name of one word that has small letters, and then a comma, a tab or a bar, a known note word in capitals begins a note, as in `Sari, IEP`. It may end in a period. The child has that one name, and is flagged for where it ends. Such a name and note still count as a full name after a tag.
- Any other given name that follows a comma, a tab or a bar and begins with a known note word gets that flag too, as in `Kim, Am`, `BUDI, IEP` and `de la Cruz, IEP`. Neither rule touches names that are read by two columns.
- A child is flagged for where the name ends if a hyphen or another dash with no spaces joins a known note word, in any case, to another word of the full name. That includes a table's given, middle and family cells. The name stays as it was pasted.
- A word that may be a school code is one whose last two letters are capitals, so `SpED` and `McCOY` both count. Initials with periods, such as `J.R.`, don't. The "other names" that may spare it are all the other pupils, including those with one name or a comma.
- `A.` is numbering if the lines that have a period run A, B, C, and no two of them in a row have the same capital. Otherwise it's an initial.
- A line with a number or a bullet is skipped only if no name is found in it, or the words that would be the name read as a heading, as they do in `2. Dewi, New Student`. In `7. Room 12 - Ann Lee`, just the heading is skipped, and the child is flagged. A name without one is flagged if two other names have one, or if it follows a sign-off.
- A name with a bullet and no number or letter is flagged as maybe not a pupil if two other names are numbered or lettered, or have bullets that are indented less. Names that share a line count as one. Indentation is the space straight before the bullet, so it starts after any `>`. A tab counts as eight spaces, and an invisible mark as none.
- A tag is one known note word or "New student", in any case, that begins a line and is set off by a dash or a colon. If a full name follows, only the tag is skipped, and the child is flagged as maybe not a pupil, with or without a number or a bullet.
- After a tag, a full name is two or more words that aren't a heading, don't begin with a note word, and have none in small letters but particles. A line that would be skipped both with and without its tag, such as `Class: Mrs. Jones`, is skipped whole.
- A single name isn't skipped as prose if a tab, a bar, a comma, a colon, a semicolon, a dash or a bracket other than `<` sets its note off.
- A note is flagged if it may hold a child: if it has two capitalized words in a row, or a capitalized name begins it or follows a tab, a semicolon, a number or a bullet in it.
- A line is read as several children if it has two full names between semicolons, or three between commas. Each record's source is then just its part of the line.
- Between commas, each other piece has to be a single name, which a note word, a suffix or an initial isn't. With at least two commas, an "and" or "&" before the last name counts as another, if it stands as a word of its own, in any case. One in brackets or quotes doesn't, and nor does one that reads as part of the last child's note, as in `Cy Ray - sits with Ann and Bo`.

### In tables
- Only the ASCII comma, bar and double quote shape cells. Any kind of space after a line's first comma keeps its commas from separating.
- Where bars separate cells and the heading row doesn't begin with one, a bar that begins a row ends an empty first cell, unless the row has more bars than the heading row. A bar at the end counts, but one that quotes protect doesn't.
- Any other bar at either end of a line is dropped, with or without one at the other end. So `| Sari |` isn't a row under `| First | Last |`.
- A tab or a bar in a quoted heading doesn't choose the separator.
- A cell is trimmed inside its quotes too. Quotes that close before the cell ends, as in `"Bobby" Hall`, stay in it and protect nothing.
- An empty cell of a heading row is a heading, even at the end, so a cell under it isn't an extra one.
- A line of only tabs is blank, and isn't among the skipped lines.
- The name columns in which "Student" or "Pupil" starts a new table are the given and family ones, or else the whole-name one.
- A number or a bullet is taken off a cell that's read as a whole name, and off a given or family cell that begins its row. `A.` in a cell is always an initial.
- Children who share a whole-name cell each get all of the row's cells, and its middle name and nickname. So each record's source is the whole row.
- If one of two filled name cells has no name in it, such as `-` or `(none)`, the other is the child's only name, and is the given name. If neither has, the row is skipped.
- A suffix that's the only name in a given or family cell is that name, as `JR` may be.
- A middle or nickname cell is taken just as it's written, even `-` or `N/A`.
- A name outside the tables is flagged before the pattern is found, so it has the say of any line that may not be a pupil.
- Names that are read by two columns are never flagged for a school code, and aren't among the "other names" that may spare one.
- The small caller shows the other columns after the label, and prints its headings again where a table has different ones.

### Labels by nickname
- A nickname takes the place of the given name, whole, unless it's a filler: one with no letter, or "N/A" or "none" in any case. Spaces around a filler don't make it a nickname.
- Children whose labels would match, though their full names don't, each move on to their next possible label, and last to the full name, with no flag. So does a classmate whose label that one then matches. Nobody else's label changes.
- Children whose full names match are flagged even if their nicknames tell them apart. With the same nickname they share a label, such as "Bobby Hall".
- A filler in a nickname cell still replaces a nickname in the name, so `Katherine (Kate)` beside `n/a` is "Katherine".
