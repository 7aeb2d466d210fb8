# Notes

## Open questions
- Should a tag also be cut off a single name, a name in small letters or another tag? For now it takes a full name, so `NEW - Sari` and `NEW - IEP - Bo Fox` are skipped. `IEP - Sari` gets the cubby "IEP" with a flag, and `IEP - bo fox` gets it with none.
- Which wins where a line has both a tag and a heading that ends at a colon? For now the heading does if a name follows the colon, as in `New student - Second Grade: Ann Lee`, and otherwise the tag does, as in `New student - Cy Ray: has glasses`. So `New student - Cy Ray: Spanish` gives a flagged child called Spanish.
- How far does rule 6 go for a single name with a note? `Dewi: wishes to sit with Ann` is skipped as a sign-off, and `Sari <sits with Ann>` and `Sari "Bo the Great"` as prose. After a comma or a tab, a note that doesn't begin with a note word becomes a part of the name, so `Sari, sits with Ann` gets the cubby "sits with Ann" with no flag.

## Rules that must always hold
1. Two children never get the same label unless their full names match.
2. Children whose full names match are flagged, and nobody else is flagged for that.
3. A label has no more of a surname than it takes to tell the child from every classmate.
4. A name comes back spelled as it was pasted, with its accents, hyphens and capitals.
5. `Family, Given` is read that way, whatever the rest of the list does.
6. A child with one name is accepted.
7. No line vanishes: each one that isn't blank comes back as a pupil or as a skipped line.
8. A few known family names never turn a long list around without flags, in either order.

## Other rules
- A label uses the given name and never the nickname, so `Robert "Bobby" Hall` is "Robert".
- Quotes around the first cell of a row, or around the one after a single name, as in `Hall, "Bobby"`, hold a name and not a nickname. `"Bobby" Hall` has the one name Hall, and is flagged.
- When names are compared, `´` counts as an apostrophe, so `O´Brien` matches `O'Brien`.
- A label that would need more than 64 characters of a family name has the whole family name.
- A line that's flagged as maybe not a pupil has no say in the list's order, unless every line is. If most lines are, and they point to family first, an assumed order becomes weak.
- Lines with capitals or a known family name at one end vote on the list's order. An order is clear if it leads by two votes and has twice the other's. Family first also needs the votes of at least half of the names that have two or more words and no comma, or else that same margin with only its votes from capitals. So does given first, where two or more voting names begin with a family name in capitals. Failing that, it's family first if most names have a comma, and otherwise goes by the votes, with a tie going to given first.
- Where two or more voting names begin with a family name in capitals, and the pattern is given first but not clear, a name that a known family name reads that way is flagged as a guess too.
- A heading such as `Last Name, First Name` makes the pattern family first, whatever the votes. It doesn't make it clear, so the lines that rest on it alone are flagged.
- A heading such as `First,Last` leaves the pattern alone. Wherever it is in the list, each name that's read by its comma is flagged as a guess, even if another heading puts family names first.
- With no comma or column, two or more particles straight before a final family name in capitals belong to it, as in `Sofia De La CRUZ`. The first word always stays a given name, as in `Al De La CRUZ`. The split is flagged if any of those particles has a capital.
- Two capitals that end in J or have no vowel (AJ, KC) are a given name, and no sign of order. NG is a family name.
- A given name of one letter is flagged, as in `Emma Smith, F`, unless it's written as in `J. Hall` or `Hall, J.`, or is the whole line.
- `J.R.` is never a suffix, and nor is `JR` or `SR` after a single name, as in `Smith, JR`. In `John Smith, JR` it's a suffix, but flagged, since `Paz Soto, JR` looks the same.
- A known note word in capitals before a full name with small letters, as in `NEW Ann Lee`, is a note, and the line is flagged. A comma straight after it makes it a family name.
- A word that may be a school code is one whose last two letters are capitals, so `SpED` and `McCOY` both count. Initials with periods, such as `J.R.`, don't. The "other names" that may spare it are all the other pupils, including those with one name or a comma.
- `A.` is numbering if the list runs A, B, C, and no two lines in a row have the same capital. Otherwise it's an initial.
- A line with a number or a bullet is skipped only if it has no name or is a heading. In `7. Room 12 - Ann Lee`, just the heading is skipped, and the child is flagged. A name without one is flagged if two other names have one, or if it follows a sign-off.
- A tag is one known note word or "New student", in any case, that begins a line and is set off by a dash or a colon. If a full name follows, only the tag is skipped, and the child is flagged as maybe not a pupil, with or without a number or a bullet.
- After a tag, a full name is two or more words that aren't a heading, don't begin with a note word, and have none in small letters but particles. A line that would be skipped both with and without its tag, such as `Class: Mrs. Jones`, is skipped whole.
- A single name isn't skipped as prose if a tab, a bar, a comma, a colon, a semicolon, a dash or a bracket other than `<` sets its note off.
- A note is flagged if it may hold a child: if it has two capitalized words in a row, or a name begins it or follows a tab, a semicolon, a number or a bullet in it.
- A line is read as several children if it has two full names between semicolons, or three between commas. Each record's source is then just its part of the line.
- Between commas, each other piece has to be a single name, which a note word, a suffix or an initial isn't. With at least two commas, an "and" or "&" before the last name counts as another, if it stands as a word of its own, in any case. One in brackets or quotes doesn't, and nor does one that reads as part of the last child's note, as in `Cy Ray - sits with Ann and Bo`.
