// Why a line needs a look.
pub type Concern =
  // A classmate has the same full name.
  | same_name
  // Neither the line nor the list makes it clear which end is the family name.
  | order_guessed
  // The line was read in the opposite order to the list's, with no comma to confirm it.
  | against_pattern
  // Capitals point to one end of the name, and a known family name to the other.
  | conflicting_clues
  // It isn't clear how many of the words are the family name.
  | uncertain_split
  // A note wasn't clearly set off, so part of the name may be in it, or it may be in the name.
  | unclear_note
  // A note looks like a name.
  | name_in_note
  // The name has a digit or a symbol in it.
  | odd_characters
  // The line was read as several children.
  | shared_line
  // The line may be part of the email around the list.
  | may_not_be_pupil
  // A table's row has an extra cell or an unclosed quote, or several names in just one of its two
  // name cells.
  | row_does_not_fit
