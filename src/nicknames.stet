// Writes cubby labels from the names that the children go by. Two different children may go by the
// same name, so each one's own full name is a last resort.

import ./clashes
import ./labels { Label, Name }
import ./spelling

pub data Child { name: Name, nickname: Text = "" }

// Spreadsheets have these where there's no nickname.
fn is_filler(nickname: Str) -> Bool {
  word = spelling.trim(nickname)
  not spelling.has_letter(nickname)
    or word.equals_no_case_ascii("n/a")
    or word.equals_no_case_ascii("none")
}

fn Child.goes_by(self) -> Name {
  if is_filler(@nickname) { @name } else { Name { ..@name, given: @nickname } }
}

fn Child.choices(self) -> List<Text> { labels.choices(@goes_by()) + [@name.full()] }

fn Child.choice_keys(self) -> List<Text> {
  labels.choice_keys(@goes_by()) + [labels.full_key(@name)]
}

// Returns the position of each child's label among that child's choices.
fn choose(class: [Child]) -> List<Size> {
  usual = labels.choose(class.map(child => child.goes_by()))
  clashes.settle(class.map(child => child.choice_keys()), usual)
}

// Returns a label for each child, in the same order.
pub fn assign(class: [Child]) -> List<Label> {
  chosen = choose(class)
  namesakes = labels.find_namesakes(class.map(child => child.name))
  List.filled_by(class.size, at => {
    Label { text: class[at].choices()[chosen[at]], has_namesake: namesakes[at] }
  })
}
