// Finds the order in which a list mostly writes its names.

import ./clues { KnownNames, Order }
import ./entry { Entry }

// How well the list bears its pattern out.
pub type Support =
  // Lines with capitals or known family names agree by a good margin. A few known names aren't
  // enough for family first, or against two names that begin with capitals.
  | clear
  // Most names are written "Family, Given", which says little about those that aren't.
  | commas
  // There's some sign of family names coming first, but it's slight or disputed.
  | weak
  // There's too little to go on, and nothing speaks against given names coming first.
  | assumed

pub data Pattern { order: Order, support: Support }

// What the whole list says about how to read each of its lines.
pub data Survey {
  pattern: Pattern,
  // Two or more voting names begin with a family name in capitals.
  has_leading_capitals: Bool = false,
  has_given_first_hint: Bool = false,
}

// A title or a signature, such as "ESL Coordinator", says nothing about how the list writes names.
// But if every line is in doubt, as after "Boys:" and "Girls:", then those lines are the list.
pub fn find(entries: [Entry], known: KnownNames, hints: [Order]) -> Survey {
  sure = entries.filter(has_say)
  if sure.is_empty() { return infer(entries, known, hints) }
  var found = infer(sure, known, hints)

  // Where just a few names have a star, the rest are in doubt, though they're most of the class.
  is_disputed = found.pattern.support is :assumed
    and 2 * sure.size < entries.count(line => not line.is_by_columns())
    and infer(entries, known).pattern.order is :family_first
  if is_disputed { found.pattern.support = :weak }
  found
}

// A name that's read by two columns shows nothing about how the others are written.
pub fn has_say(line: Entry) -> Bool { line.is_surely_pupil() and not line.is_by_columns() }

fn infer(entries: [Entry], known: KnownNames, hints: [Order] = []) -> Survey {
  spec votes = votes_of(entries, known)

  claim result.has_leading_capitals == (votes.leading_capitals >= 2)
  claim if result.pattern.support is :clear | :assumed { votes.bear_out(result.pattern.order) }

  // An assumed pattern brings no flags, so it mustn't turn anyone around.
  claim if result.pattern.support is :assumed { result.pattern.order is :given_first }

  var tally = Tally {}
  for at, line in entries {
    invariant tally.family_first + tally.given_first + tally.silent == entries[..at].count(can_vote)
    invariant tally.family_first
      == entries[..at].count(each => votes_for(each, known, :family_first))
    invariant tally.family_first_by_capitals
      == entries[..at].count(each => has_capitals_for(each, known, :family_first))
    invariant tally.given_first == entries[..at].count(each => votes_for(each, known, :given_first))
    invariant tally.given_first_by_capitals
      == entries[..at].count(each => has_capitals_for(each, known, :given_first))

    if line.words.size < 2 or line.is_by_columns() { continue }
    if line.divider is some(:comma(_)) {
      tally.commas += 1
      continue
    }

    found = clues.find(line, known)
    if found.capitals.order() is some(:family_first) { tally.family_first_by_capitals += 1 }
    if found.capitals.order() is some(:given_first) { tally.given_first_by_capitals += 1 }
    match found.order() {
      some(:family_first) => tally.family_first += 1
      some(:given_first) => tally.given_first += 1
      none => tally.silent += 1
    }
  }

  Survey {
    pattern: tally.pattern(hints.has(:family_first)),
    has_leading_capitals: tally.has_leading_capitals(),
    has_given_first_hint: hints.has(:given_first),
  }
}

// How many names could vote, how many vote each way, and how many of those do so by their capitals.
pub spec data Votes {
  names: Int,
  family_first: Int,
  given_first: Int,
  leading_capitals: Int,
  trailing_capitals: Int,
}

// It takes a lead of two in capitals, or half of the names. Given first needs neither until two
// names begin with capitals.
pub spec fn Votes.bear_out(self, order: Order) -> Bool {
  lead = @leading_capitals - @trailing_capitals
  match order {
    :family_first => lead >= 2 or 2 * @family_first >= @names
    :given_first => lead <= -2 or 2 * @given_first >= @names or @leading_capitals < 2
  }
}

pub spec fn votes_of(entries: [Entry], known: KnownNames) -> Votes {
  Votes {
    names: entries.count(can_vote),
    family_first: entries.count(line => votes_for(line, known, :family_first)),
    given_first: entries.count(line => votes_for(line, known, :given_first)),
    leading_capitals: entries.count(line => has_capitals_for(line, known, :family_first)),
    trailing_capitals: entries.count(line => has_capitals_for(line, known, :given_first)),
  }
}

pub spec fn can_vote(line: Entry) -> Bool {
  line.words.size >= 2 and line.divider is not some(:comma(_) | :columns(_, _))
}

pub spec fn votes_for(line: Entry, known: KnownNames, order: Order) -> Bool {
  can_vote(line) and clues.find(line, known).order() == order
}

pub spec fn has_capitals_for(line: Entry, known: KnownNames, order: Order) -> Bool {
  can_vote(line) and clues.find(line, known).capitals.order() == order
}

// Each name of two words or more is counted once.
data Tally {
  commas: Int = 0,
  family_first: Int = 0,
  given_first: Int = 0,
  silent: Int = 0,
  // These are among those in `family_first` and `given_first`.
  family_first_by_capitals: Int = 0,
  given_first_by_capitals: Int = 0,
}

fn meets_margin(votes: Int, against: Int) -> Bool { votes - against >= max(2, against) }

fn Tally.without_commas(self) -> Int { @family_first + @given_first + @silent }

fn Tally.has_leading_capitals(self) -> Bool { @family_first_by_capitals >= 2 }

fn Tally.is_clear(self, order: Order) -> Bool {
  (votes, by_capitals, against) = match order {
    :given_first => (@given_first, @given_first_by_capitals, @family_first)
    :family_first => (@family_first, @family_first_by_capitals, @given_first)
  }

  // In any class, a few given names such as Mason are also some family's name.
  needs_half = order is :family_first or @has_leading_capitals()
  meets_margin(by_capitals, against)
    or (meets_margin(votes, against) and (not needs_half or 2 * votes >= @without_commas()))
}

// A hint sets the order, but only the names can make it clear.
fn Tally.pattern(self, has_family_first_hint: Bool) -> Pattern {
  order: Order = if has_family_first_hint or @family_first > @given_first {
    :family_first
  } else {
    :given_first
  }

  if @is_clear(order) { return Pattern { order, support: :clear } }

  // A comma often marks the exception in a list, so a few of them mustn't turn the rest around.
  if @commas > @without_commas() { return Pattern { order: :family_first, support: :commas } }

  Pattern {
    order,
    support: if has_family_first_hint or @family_first > 0 { :weak } else { :assumed },
  }
}
