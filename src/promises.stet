// Defines the terms that the claims in classlist.stet use. Nothing here is built.

import ./answer { ClassList, Pupil }
import ./clues { Order }
import ./cutting { is_in }
import ./labels { Label, Name, full_key }
import ./pattern { Votes }
import ./spelling { key }

// Two children's labels only look alike if their full names do.
pub spec fn labels_differ(pupils: [Pupil]) -> Bool {
  every a in pupils, b in pupils {
    if key(a.label) == key(b.label) { full_key(a.name) == full_key(b.name) }
  }
}

pub spec fn namesakes_are_flagged(pupils: [Pupil]) -> Bool {
  every a in 0..pupils.size, b in 0..pupils.size {
    if a != b and full_key(pupils[a].name) == full_key(pupils[b].name) {
      pupils[a].concerns.has(:same_name)
    }
  }
}

pub spec fn only_namesakes_are_flagged(pupils: [Pupil]) -> Bool {
  every a in 0..pupils.size {
    if pupils[a].concerns.has(:same_name) { labels.has_namesake(names_of(pupils), a) }
  }
}

// The harm itself, stated without the code's idea of which names match.
pub spec fn no_label_repeats_unflagged(pupils: [Pupil]) -> Bool {
  every a in 0..pupils.size, b in 0..pupils.size {
    if a != b and pupils[a].label == pupils[b].label { pupils[a].concerns.has(:same_name) }
  }
}

pub spec fn labels_are_shortest(pupils: [Pupil]) -> Bool {
  every a in 0..pupils.size { labels.is_shortest(names_of(pupils), a, pupils[a].label) }
}

pub spec fn names_of(pupils: [Pupil]) -> [Name] { pupils.map(each => each.name) }

pub spec fn texts_of(written: [Label]) -> [Text] { written.map(label => label.text) }

pub spec fn differs_only_in_labels(list: ClassList, other: ClassList) -> Bool {
  list == ClassList { ..other, pupils: list.pupils }
    and list.pupils.size == other.pupils.size
    and every at, child in list.pupils { child == Pupil { ..other.pupils[at], label: child.label } }
}

pub spec fn is_spelled_as_in(name: Name, source: Str) -> Bool {
  has_words_of(name.given, source)
    and has_words_of(name.middle, source)
    and has_words_of(name.family, source)
    and is_in(name.suffix, source)
}

spec fn has_words_of(part: Str, source: Str) -> Bool {
  any words: List<Text> {
    part == words.join(" ") and every word in words { is_in(word, source) }
  }
}

// Without a comma or capitals, a name only has no flag on its order if the class bears that out.
pub spec fn few_known_names_turn_nobody(pupils: [Pupil]) -> Bool {
  every child in pupils {
    is_flagged =
      child.concerns.any(doubt => doubt is :order_guessed | :against_pattern | :conflicting_clues)
    if child.basis is :known_name | :list_pattern and not is_flagged {
      bear_out(pupils, child.order)
    }
  }
}

// Names that were read by two columns don't count. Nor does a line that may not be a pupil, unless
// all the rest are like that.
pub spec fn bear_out(pupils: [Pupil], order: Order) -> Bool {
  sure = pupils.filter(has_say)
  if sure.is_empty() { votes_of(pupils).bear_out(order) } else { votes_of(sure).bear_out(order) }
}

pub spec fn votes_of(class: [Pupil]) -> Votes {
  Votes {
    names: class.count(could_show_order),
    family_first: class.count(child => shows_order(child, :family_first)),
    given_first: class.count(child => shows_order(child, :given_first)),
    leading_capitals: class.count(child => has_capitals_for(child, :family_first)),
    trailing_capitals: class.count(child => has_capitals_for(child, :given_first)),
  }
}

pub spec fn has_say(child: Pupil) -> Bool {
  not child.concerns.has(:may_not_be_pupil) and child.basis is not :columns
}

spec fn could_show_order(child: Pupil) -> Bool { child.basis is not :one_name | :comma | :columns }

spec fn shows_order(child: Pupil, order: Order) -> Bool {
  child.order == order and child.basis is :capitals | :known_name
}

spec fn has_capitals_for(child: Pupil, order: Order) -> Bool {
  child.order == order and child.basis is :capitals
}
