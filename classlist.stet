// Turns a pasted class list into pupils' records and cubby labels.

import ./src/labels { Label, Name }

// Returns a cubby label for each name, in the same order. Call it with the whole class after a
// record has been corrected, or a child has joined or left.
export fn label_names(names: [Name]) -> List<Label> { labels.assign(names) }
