// Writes cubby labels from the names that the children go by. Two different children may go by the
// same name, so each one's own full name is a last resort.

import ./clashes
import ./labels { Label, Name, full_key }
import ./spelling { key }

pub data Child { name: Name, nickname: Text = "" }

// Spreadsheets have these where there's no nickname.
fn is_filler(nickname: Str) -> Bool {
  claim result or not nickname.is_blank()

  word = spelling.trim(nickname)
  not spelling.has_letter(nickname)
    or word.equals_no_case_ascii("n/a")
    or word.equals_no_case_ascii("none")
}

fn Child.goes_by(self) -> Name {
  if is_filler(@nickname) { @name } else { Name { ..@name, given: @nickname } }
}

fn Child.choices(self) -> List<Text> { labels.choices(@goes_by()) + [@name.full()] }

fn Child.choice_keys(self) -> List<Text> { labels.choice_keys(@goes_by()) + [full_key(@name)] }

// The label begins with the whole nickname, byte for byte, unless it's the last resort.
pub spec fn keeps_nickname(label: Str, name: Name, nickname: Str) -> Bool {
  is_filler(nickname) or label.starts_with(nickname) or label == name.full()
}

// Returns the labels that the class would get if its nicknames were given names.
pub fn usual_labels(class: [Child]) -> List<Text> {
  labels.label_texts(class.map(child => child.goes_by()))
}

// Two children's labels only look alike if their own full names do.
pub spec fn labels_differ(class: [Child], texts: [Text]) -> Bool {
  texts.size == class.size and every a in 0..class.size, b in 0..class.size {
    if key(texts[a]) == key(texts[b]) { full_key(class[a].name) == full_key(class[b].name) }
  }
}

// Each label is one of its child's choices. Every earlier one could stand for the name that a
// classmate goes by, or is a classmate's label.
pub spec fn are_shortest(class: [Child], texts: [Text]) -> Bool {
  texts.size == class.size and every a in 0..class.size {
    any at in 0..class[a].choices().size {
      texts[a] == class[a].choices()[at] and every shorter in 0..at {
        passed = key(class[a].choices()[shorter])
        any b in 0..class.size {
          b != a and (labels.choice_keys(class[b].goes_by()).has(passed) or key(texts[b]) == passed)
        }
      }
    }
  }
}

pub fn label_texts(class: [Child]) -> List<Text> {
  claim labels_differ(class, result)
  claim are_shortest(class, result)
  claim if labels_differ(class, usual_labels(class)) { result == usual_labels(class) }
  claim every at, child in class { keeps_nickname(result[at], child.name, child.nickname) }

  usual = labels.choose(class.map(child => child.goes_by()))
  chosen = clashes.settle(class.map(child => child.choice_keys()), usual)
  texts = List.filled_by(class.size, at => class[at].choices()[chosen[at]])

  // Without these steps, `are_shortest` needs the prover's longer search.
  prove every child in class {
    every at, choice in child.choices() { child.choice_keys().get(at) == key(choice) }
  }

  prove every a in 0..class.size {
    every shorter in 0..chosen[a] {
      passed = class[a].choice_keys()[shorter]
      any b in 0..class.size {
        b != a and (labels.choice_keys(class[b].goes_by()).has(passed) or key(texts[b]) == passed)
      }
    }
  }

  texts
}

// Returns a label for each child, in the same order.
pub fn assign(class: [Child]) -> List<Label> {
  claim result.map(label => label.text) == label_texts(class)
  claim every at, label in result {
    label.has_namesake == labels.has_namesake(class.map(child => child.name), at)
  }

  texts = label_texts(class)
  namesakes = labels.find_namesakes(class.map(child => child.name))
  List.filled_by(class.size, at => Label { text: texts[at], has_namesake: namesakes[at] })
}
