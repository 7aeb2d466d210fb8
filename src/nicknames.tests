import /classlist { label_by_nickname, label_names }
import ./answer { ClassList, Pupil }
import ./helpers { cubbies, read_both_ways, typed }

// Takes children as "given/family/nickname", and marks the namesakes.
fn labels_for(class: [Str]) -> List<Text> {
  label_by_nickname(class.map(child => {
    [given, family, nickname] = child.split('/').list() else panic("a child has three parts")
    Child { name: Name { given, family }, nickname }
  })).map(label => label.text + if label.has_namesake { " !" } else { "" })
}

test "a class is relabeled by nickname" {
  written = label_by_nickname([
    Child { name: Name { given: "Robert", family: "Hall" }, nickname: "Bobby" },
    Child { name: Name { given: "Roberto", family: "Diaz" }, nickname: "Bobby" },
    Child { name: Name { given: "Ava", family: "Cole" } },
    Child { name: Name { given: "Liam", family: "Stone" }, nickname: "N/A" },
  ])
  expect written.map(label => label.text) == ["Bobby H.", "Bobby D.", "Ava", "Liam"]
  expect written.all(label => not label.has_namesake)
}

test "a filler isn't used" {
  nickname = each("", " ", "-", "—", "?", "0", "☺", "N/A", "n/A", "none", "NONE", " None\u{a0}")
  expect label_by_nickname([Child { name: Name { given: "Ava" }, nickname }])[0].text == "Ava"
}

test "any other nickname is used whole" {
  nickname = each("Na", "N.A.", "Noné", "none yet", "J", "小明", "R2", "Katie Mae", "zoe\u{308}!")
  expect label_by_nickname([Child { name: Name { given: "Ava" }, nickname }])[0].text == nickname
}

test "a name that nobody goes by doesn't lengthen a label" {
  expect labels_for(["Sari//Sasa", "Sari/Putri/"]) == ["Sasa", "Sari"]
  expect labels_for(["Ann/Lee/Annie", "Ann/Leeson/", "Ann/Lewis/"])
    == ["Annie", "Ann Lee.", "Ann Lew."]
}

test "different children who go by the same name get their full names, and no flag" {
  expect labels_for(["Robert/Hall/Bobby", "Roberto/Hall/BOBBY", "Bobby/Fox/", "Robert/Lee/"])
    == ["Robert Hall", "Roberto Hall", "Bobby F.", "Robert"]
  expect labels_for(["Robert/Hall/Bobby", "Bobby/Hall/"]) == ["Robert Hall", "Bobby Hall"]
}

test "a classmate makes way for such a full name" {
  expect labels_for(["Sari//Sasa", "Sarah//Sasa", "Sari/Putri/"]) == ["Sari", "Sarah", "Sari P."]
  expect labels_for(["Bo/Hall/", "Bob/Hall/Bo", "Robert/Hall/Bob", "Bob/Halley/"])
    == ["Bo Hall", "Bob Hall", "Robert Hall", "Bob Halle."]
}

test "a middle initial is tried before the nickname is given up" {
  class = [("Robert", "F."), ("Roberto", "G.")].map(((given, middle)) => {
    Child { name: Name { given, middle, family: "Hall" }, nickname: "Bobby" }
  })

  expect label_by_nickname(class).map(label => label.text) == ["Bobby F. Hall", "Bobby G. Hall"]
}

test "namesakes are flagged, whatever they go by" {
  expect labels_for(["Robert/Hall/Bobby", "Robert/Hall/"]) == ["Bobby !", "Robert !"]
  expect labels_for(["Robert/Hall/Bobby", "Robert/Hall/Bobby"]) == ["Bobby Hall !", "Bobby Hall !"]
}

// With so few words, one child's nickname is often another's name, or a label of theirs.
table Word | written: Str {
  missing  | ""
  a        | "a"
  b        | "b"
  joined   | "ab"
  double   | "a b"
}

data Drawn { given: Word, family: Word, nickname: Word }

type Class = List<Drawn> where it.size <= 8

fn Drawn.called(self, given: Word) -> Name {
  Name { given: given.written, family: @family.written }
}

// Labels the names that the children go by. Then it compares every pair of labels, and rules out
// any that two different children have, until nobody's changes.
fn model_labels(class: [Drawn]) -> List<Label> {
  own = class.map(child => child.called(child.given))
  used = class.map(child => {
    child.called(if child.nickname is :missing { child.given } else { child.nickname })
  })

  usual = label_names(used).map(label => label.text)
  var texts = usual, ruled_out = Set<Text>()
  loop {
    keys = texts.map(text => spelling.key(text))
    for a in 0..class.size {
      for b in 0..a {
        if keys[a] == keys[b] and own[a].full() != own[b].full() { ruled_out.add(keys[a]) }
      }
    }

    next = List.filled_by(class.size, at => {
      all = labels.choices(used[at]) + [own[at].full()]
      rest = all[(all.find(usual[at]) else panic("a label is among the choices"))..]
      (rest.filter(text => not ruled_out.has(spelling.key(text))) + [own[at].full()])[0]
    })

    if next == texts { break }
    texts = next
  }

  flagged = label_names(own)
  List.filled_by(class.size, at => Label { ..flagged[at], text: texts[at] })
}

test "labels by nickname match a plain model" (class: Class) {
  children = class.map(child => {
    Child { name: child.called(child.given), nickname: child.nickname.written }
  })

  expect label_by_nickname(children) == model_labels(class)
}

fn without_labels(list: ClassList) -> ClassList {
  ClassList { ..list, pupils: list.pupils.map(child => Pupil { ..child, label: "" }) }
}

// Returns a list with labels by nickname, and then by given name.
fn read_with_and_without(sources: [Str]) -> (ClassList, ClassList) {
  text = sources.join("\n")
  asked = classlist.read_list_by_nickname(text, [])
  unasked = read_both_ways(text)
  expect classlist.read_table_by_nickname(text, []) == asked
  expect without_labels(asked) == without_labels(unasked)
  (asked, unasked)
}

test "a nickname only goes on the cubby if that's asked for" {
  (asked, unasked) = read_with_and_without([
    `1. Robert "Bobby" Hall`,
    "2. Elijah (Eli) Cohen",
    `3. Sari "Sasa"`,
    "4. Ava Cole",
  ])
  expect cubbies(asked) == ["Bobby", "Eli", "Sasa", "Ava"]
  expect asked.pupils[0].name.given == "Robert"
  expect cubbies(unasked) == ["Robert", "Elijah", "Sari", "Ava"]
}

test "letters are added by the names that the children go by" {
  (asked, unasked) = read_with_and_without([`Robert "Bobby" Hall`, "Bobby Fox", "Robert Lee"])
  expect cubbies(asked) == ["Bobby H.", "Bobby F.", "Robert"]
  expect cubbies(unasked) == ["Robert H.", "Bobby", "Robert L."]
}

test "children with the same nickname are told apart" {
  (asked, _) =
    read_with_and_without(["Smith, Emma", "Stone, Emma (goes by Emmy)", `Stark, Emily "Emmy"`])
  expect cubbies(asked) == ["Emma", "Emmy Sto.", "Emmy Sta."]
}

test "a nickname keeps its accent, which isn't enough to tell it apart" {
  (asked, _) = read_with_and_without([`Zoraida "Zoë" Paz`, "Zoe Park"])
  expect cubbies(asked) == ["Zoë Paz", "Zoe Par."]
}

test "a table's fillers stay on the records, and off the cubbies" {
  text = [
    "First\tLast\tPreferred Name",
    "Xiaoming\tLi\tSam",
    "Emma\tSmith\tn/a",
    "Liam\tStone\t-",
    "Ava\tCole\tNone",
    "Katherine (Kate)\tBell\tKatie Mae",
  ].join("\n")
  list = classlist.read_table_by_nickname(text, [])
  expect cubbies(list) == ["Sam", "Emma", "Liam", "Ava", "Katie Mae"]
  expect list.pupils[1].nickname == "n/a"
  expect without_labels(list) == without_labels(classlist.read_table(text, []))
}

test "a nickname cell is found in a row whose first cell is empty" {
  text = typed("ID|First|Last|Goes By / |Robert|Hall|Bobby / 7|Bobby|Fox| / |Robert|Lee|n/a")
  expect cubbies(classlist.read_table_by_nickname(text, [])) == ["Bobby H.", "Bobby F.", "Robert"]
  expect cubbies(classlist.read_table(text, [])) == ["Robert H.", "Bobby", "Robert L."]
}

test "a label goes by the nickname on the record, however it got there" {
  text = "Name,Nickname\nKatherine (Kate) Bell,n/a\nAna Paz (Spanish),\nAnn Lee; Cy Ray,Annie"

  // Ana's line is no row, since its first comma ends it.
  expect cubbies(classlist.read_table_by_nickname(text, []))
    == ["Katherine", "Spanish !may_not_be_pupil", "Annie L. !shared_line", "Annie R. !shared_line"]
}
