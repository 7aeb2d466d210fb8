# Reviews

## 2027-01-08, at a3033e5
I called all six Go functions of a release build. I tried over 100 pastes written by hand: headings, tables, nicknames, single names with notes, and the gaps that README.md and NOTES.md name. None of 40,000 jumbled pastes panicked, and asking for nicknames changed only their labels. Shuffling 20,000 classes full of clashing names changed nobody's label. 100,000 rows took about 4 s, even with every child clashing. The bugs are all in reading, and I found none in how labels are chosen.

A slash with spaces around it separates lines, and `→` is a tab. No family names are known unless it says so.

### Bugs, worst first
None of these wrong answers has a flag.

1. **A heading that gives the order is ignored, and the whole class comes out backwards.**
   - Input: `First grade list (last name first):` / `1. Smith Emma` / `2. Stone Liam`.
   - Right: "Emma" and "Liam", flagged as a guess, as they are under `Room 12 list (last name first):`. NOTES.md says that such a heading makes the pattern family first.
   - Got: "Smith" and "Stone", with the pattern `Assumed`. So too under `First Grade - Last Name, First Name`, and for `Smith→Emma` under `Legal Last Name→Legal First Name`.
2. **Under a heading with given names first, the class comes out backwards without the promised flags.**
   - Input: `Child's First Name,Child's Last Name` / `Emma,Smith` / `Liam,Stone`.
   - Right: a flag on each line, at least. README.md says that under a heading that puts given names first, the comma decides but the line is flagged.
   - Got: "Smith" and "Stone", from both `Read` and `ReadTable`. `Read` does the same with `Emma,,Smith` under `First,Middle,Last`.
3. **A child with one name gets a private note for a cubby label.**
   - Input: `Emma Smith, IEP` / `Sari, IEP` / `Liam Stone, ELL` / `Dewi, ELL`.
   - Right: "Sari" and "Dewi" with notes, as Emma and Liam have, or at least a flag, as `Sari, new` gets. A child with one name is accepted, and by README.md it's a note that *doesn't* begin with a note word that joins the name.
   - Got: "IEP" and "ELL", with the family names Sari and Dewi. `Sari, Vegetarian` is "Vegetarian", and so is `Sari→Vegetarian` in a list that's clearly family first.
4. **An empty first cell shifts a row of a table with bars.**
   - Input, to `ReadTable`: `ID|First|Last|Bus` / `7|Liam|Stone|Red` / `|Emma|Smith|Blue`.
   - Right: Emma Smith on the Blue bus, or at least a flag. Rule 9 has each filled cell under its own heading. NOTES.md does say that a lone outer bar is dropped, but here that breaks the rule.
   - Got: a child called Smith Blue, with the ID "Emma" and no bus. `|Sari|Blue` under `Last|First|Bus` gets the cubby "Blue".
5. **A nickname that's plainly given is missed.**
   - Input, by nickname: `Robert Hall - goes by Bobby, peanut allergy`, or `Robert Hall (new, goes by Bobby)`, or `Robert ("Bobby") Hall`, or `Robert Hall - "Bobby"`.
   - Right: "Bobby". README.md says that a nickname is in quotes or after "goes by".
   - Got: "Robert", with no nickname, and Bobby left in a note. `Robert Hall (Spanish) (goes by Bobby)` is "Spanish".
6. **A quoted nickname becomes a part of the given name.**
   - Input: `Bell, Katherine 'Katie Mae'`, or a spreadsheet's one column, `Name` / `"Hall, Robert ""Bobby"""`.
   - Right: the given names Katherine and Robert, each with a nickname, as with `'Kate'`, or with that cell under `Name,Bus`.
   - Got: the given names and cubbies "Katherine 'Katie Mae'" and "Robert Bobby".
7. **A sentence's period goes on the cubby.**
   - Input, by nickname: `Robert Hall - goes by Bobby.`
   - Right: "Bobby", since the period is no part of his name.
   - Got: the nickname and the label `Bobby.`

### For the owner to decide
Each of these follows from a rule or a gap in README.md or NOTES.md, and some have been settled before. I saw each, and each could hurt.

- **A whole class backwards, with no flag.**
  - `Surname→Name` / `Smith→Emma`.
  - `Mason Brown` / `Taylor Fox` / `Ava Cole` / `Bo Ray`, with Mason and Taylor known.
  - A list with `AC Smith` and `RSP Liam Stone` in it.
  - `SATO Ken` / `Kim Lee` / `Park Mason` / `Wu Lee` / `Mori Aoi`, with Lee and Mason known. Only Ken is flagged, and only he is right.
- **A note or a code on a cubby, with no flag.** `IEP - bo fox` is "IEP", `PARK, AVA GATE` is "AVA GATE", and `Sari, sits with Ann` is "sits with Ann". A given cell's `Emma IEP` is used whole.
- **The same, by nickname.** `(Spanish)` is "Spanish", `- goes by taxi` is "taxi", `(called home)` is "home", `Emma Smith,"peanuts, eggs"` is "peanuts, eggs", and `Smith (Jones), Emma` is "Jones". A nickname cell's `#N/A` or `same` is used too.
- **A child with no record, and no flag or skipped line to show it.**
  - `Ava→Fox→Bo→Ray` under `First→Last→First→Last` gives just Ava.
  - `Emma and Liam→Stone` under `First→Last` is one child, and so is `Emma Smith, Liam Stone` by itself.
  - In small letters, `emma smith; liam stone` and `1. emma smith 2. liam stone` leave Liam in a note.
- **A child among the skipped lines.** `Hey Jin Park`, `NEW - Sari`, `Sari has asthma` and `Dewi: wishes to sit with Ann` are skipped. So are `Emma Smith,,` under `Name,First,Last`, `1042→Emma Smith` under `Student→Name`, and a whole paste of lines like `Emma,Smith,Student`.
- **Any line with a tab below a `First→Last` table is a row, with no flag.** `From:→Pat Jones` gets the cubby "From", and `1.→Ava Cole` has the given name Ava Cole. A second table under `Legal Last Name→Legal First Name` is read backwards, and its heading is a child.
- **A filler in a middle cell counts as a name.** Under `First,Middle,Last`, `Emma,N/A,Smith` and `Emma,,Smith` aren't flagged as namesakes, and one cubby says "Emma N/A Smith".
- **Two children who go by Bobby Hall** get "Robert Hall" and "Roberto Hall" with no flag, while Robert Lee stays "Robert". This is the open question in NOTES.md.
