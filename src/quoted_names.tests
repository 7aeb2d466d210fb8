import /classlist { read_list }
import ./entry { Entry, parse }
import ./labels { Name }
import ./samples { FewPicks, Pick, ann_lee, family_names, given_names }

test "a name in a spreadsheet's quotes isn't a nickname" {
  line = each(
    `"Smith, Emma",F`,
    `"Emma Smith",IEP`,
    `"Smith",Emma`,
    `Smith, "Emma"`,
    `"Smith, Emma" new`,
  )
  expect read_list(line, []).pupils.map(each => each.name)
    == [Name { given: "Emma", family: "Smith" }]
}

test "taking the quotes off a name doesn't run its words together" {
  expect parse(`"Ann""Lee"`) == ann_lee()
  expect parse(`"a”」`).words == ["a"]
}

test "quotes hold a nickname where the name is whole without them" {
  line = each(`"Bo" Ann Lee`, `Ann Lee, "Bo"`, "Ann Lee\t\"Bo\"")
  expect parse(line) == Entry { ..ann_lee(), nickname: "Bo" }
  expect parse(`Lee, "Bo" Ann`).nickname == "Bo"
  expect parse(`Sari "Bo"`) == Entry { words: ["Sari"], nickname: "Bo" }
  expect parse(`"Bo" Lee`) == Entry { words: ["Lee"], nickname: "Bo", concerns: [:unclear_note] }
}

const extra_cells: List<Text> = ["F", "M", "IEP", "Yes", "3", "Blue Team", "bus 4", "a@example.org"]

test "quoting some of a row's cells doesn't change whose row it is" (
  child: (Pick, Pick),
  extras: FewPicks,
  quoted: [Bool; 2],
) {
  (given, family) = (given_names[child.0], family_names[child.1])
  layouts: List<List<Text>> = [["{family}, {given}"], ["{given} {family}"], [family, given]]
  for name in layouts {
    cells = name + extras.map(pick => extra_cells[pick])
    for divider in [",", ", ", "\t"] {
      // After a full name, quotes are just how a nickname is written.
      written = List.filled_by(cells.size, at => {
        if at < name.size and quoted[at] { "\"{cells[at]}\"" } else { cells[at] }
      })

      bare = read_list(cells.join(divider), []).pupils

      // Without its quotes, a row with "Blue Team" over and over is a line of several children.
      if bare.all(each => each.concerns.has(:shared_line)) and bare.size >= 3 { continue }
      expect read_list(written.join(divider), []).pupils.map(each => each.name)
        == bare.map(each => each.name)
    }
  }
}
