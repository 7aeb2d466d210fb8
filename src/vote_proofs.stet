// Proves that the finished records show how their lines voted on the pattern. That lets the claims
// about the order speak of the answer alone. Nothing here is built.

import ./answer { Pupil }
import ./clues { KnownNames }
import ./entry { Entry }
import ./pattern
import ./promises { has_say, votes_of }
import ./reading

pub spec fn show_votes(entries: [Entry], known: KnownNames, pupils: [Pupil]) -> Bool {
  entries.size == pupils.size and every at in 0..pupils.size {
    reading.shows_vote(pupils[at].order, pupils[at].basis, entries[at], known)
      and has_say(pupils[at]) == pattern.has_say(entries[at])
  }
}

pub proof fn sure_lines_show_in_pupils(entries: [Entry], known: KnownNames, pupils: [Pupil]) {
  require show_votes(entries, known, pupils)

  claim show_votes(entries.filter(pattern.has_say), known, pupils.filter(has_say))

  if pupils.size > 0 {
    sure_lines_show_in_pupils(entries[..pupils.size - 1], known, pupils[..pupils.size - 1])
  }
}

pub proof fn votes_show_in_pupils(entries: [Entry], known: KnownNames, pupils: [Pupil]) {
  require show_votes(entries, known, pupils)

  claim votes_of(pupils) == pattern.votes_of(entries, known)

  if pupils.size > 0 {
    votes_show_in_pupils(entries[..pupils.size - 1], known, pupils[..pupils.size - 1])
  }
}
