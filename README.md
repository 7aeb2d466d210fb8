# classlist

Turns a class list that was pasted from an email into pupils' records and short cubby labels. It's a library in Stet, for a Go program to call.

## Build it and try it
You need Stet, Go 1.22 or later, and a C compiler for cgo.

```sh
stet release classlist.stet --lib c -o hosts/go/lib
cd hosts/go
go run ./cmd/cubbies Nguyen "O'Neil" Sato < cmd/cubbies/testdata/email.txt
```

`cubbies` is a small caller, whose arguments are known family names. For [that email](hosts/go/cmd/cubbies/testdata/email.txt) it prints:

```
Family names come first (the list shows it).

LINE  GIVEN     FAMILY      NICKNAME  NOTES           LABEL
4     Emma      Nguyễn                                Emma N.
5     Robert    O'Neil      Bobby                     Robert
6     José      de la Cruz            peanut allergy  José
7     Emma      Smith                 new             Emma Sm.
8     Emma      Stone-Ray                             Emma St.
9     Sari                                            Sari
10    Jean-Luc  MARTIN                                Jean-Luc
11    Ken       Sato                                  Ken Sato
12    Ken       Sato                                  Ken Sato
15    Jones     Pat                                   Jones

Look at line 10 (Jean-Luc): the name order differs from the list's
Look at line 11 (Ken Sato): a classmate has the same name
Look at line 12 (Ken Sato): a classmate has the same name
Look at line 15 (Jones): this may not be a pupil
Skipped on line 1: Hi Dana,
Skipped on line 2: Here is the list for Room 12:
Skipped on line 14: Thanks,
```

## Call it from Go
In your module, run `go mod edit -require classlist@v0.0.0 -replace classlist=PATH/hosts/go`, where PATH is this folder. Then import `"classlist"`:

```go
list, err := classlist.Read("1. Emma Smith\n2. Stone, Emma\n3. Sari", []string{"Smith"})
if err != nil {
	log.Fatal(err)
}
for _, pupil := range list.Pupils {
	fmt.Println(pupil.Label)
	if pupil.NeedsLook() {
		fmt.Println("  check:", pupil.Source, pupil.Concerns)
	}
}
for _, line := range list.Skipped {
	fmt.Println("skipped:", line.Source)
}
// Output:
// Emma Sm.
// Emma St.
// Sari
```

Show the secretary the flagged lines, the skipped ones and `list.Pattern`. When a record is corrected or dropped, or a child joins, call `classlist.Labels(names)` with the whole class. [types.go](hosts/go/types.go) has every field and flag. Text that isn't UTF-8 is refused.

## How it reads a list
- **Order.** A comma (`Stone, Emma`) decides first, then a family name in capitals (`SATO Ken`), then a known family name at one end, and then the pattern that those clues show across the list. A line is flagged if it goes against the pattern without a comma, or rests on a doubtful pattern. With no clues at all, given names come first, and the pattern is marked `Assumed` in place of a flag on every line.
- **Family names first.** That pattern is only clear if capitals alone show it, or if at least half of the names with two or more words and no comma do. The text can't show that Mason is a given name in `Mason Brown`. So if half of those names begin with a known family name, as two in a list of four may, the list can still be read backwards with no flag.
- **Parts.** Particles (`de la`, `van`) go with the family name, and middle initials and `Jr.` are set apart. With a capital, `La` is only a particle straight after `de`, as in `Sofia De La Cruz`, and `Le` never is. `Ana Paz Soto` is flagged unless something shows where to split it. Knowing a family called Soto doesn't, since hers may be Paz Soto. Capitals do, unless they may have left a part out, as in `Sean O BRIEN` and `José ORTEGA Y GASSET`.
- **Nicknames and notes.** A nickname is in quotes, after "goes by", or one capitalized word in parentheses. Other asides are notes. The words that it knows are English, and few: `(Vegetarian)` is a note, but `(Spanish)` is taken for a nickname.
- **School codes.** `Noah Lee RSP` can't be told from `Mary Ann JONES`, so a code stays in the name. A name is flagged if it ends in a word of two or more capitals, other than a suffix, after at least two words that have small letters and aren't particles. Without a comma, it's spared if that word is a known family name, or if more than half of the other names have a family name that stands out in capitals. So a code can still get by without this flag: in `Sari RSP`, `NOAH LEE RSP` or `PARK, Ava GATE`, after a name such as Al that's also a particle, or in a list where most names end in capitals, even if those are all codes.
- **Several children on a line.** `Emma Smith, Liam Stone, Sari and Ava Brown` gives four, each flagged. It takes two commas and three full names, and any other piece has to be a single name.
- **Mail footers.** A line with no number or bullet is skipped if it begins with the words "Sent from" or "Get Outlook for", in any case.
- **Labels.** A label is the given name, then as many letters of the family name as it takes, and the full name as a last resort. Labels and names *match* if they differ only in case, accents, periods, apostrophes or hyphens, so José and Jose each get some of a surname.

## What's proved
For every call that returns:
- Two children's labels never match unless their full names do, and then both children are flagged. `Labels` flags nobody else.
- Each label from `Labels`, whose code `Read` shares, is one of that child's possible labels, and every earlier one of those matches one of a classmate's. That they're the right abbreviations, shortest first, is only tested, and so are how a full name is put together and which spellings match.
- Once a line's name words have been found, each goes into just one of the given, middle and family names, spelled as it was. If a comma was found between them, the words before it are the family name, whatever the pattern. A single word is a given name. Finding the words and the comma is only tested.
- The pattern is only called clearly family first if two names begin with a family name in capitals, or at least half of the names with two or more words and no comma point that way. Finding those clues, and flagging the lines of a pattern that isn't clear, are only tested.

## What's only tested
All the rest: numbering, nicknames, notes, the rest of the pattern, the other flags, the Go side, that no line is lost, and that no input causes a panic. A panic would reach Go as an error.
