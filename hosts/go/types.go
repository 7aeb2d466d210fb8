package classlist

// #include "lib/classlist.h"
import "C"

// List is what was read from a paste, in the order that it was pasted.
type List struct {
	Pupils []Pupil
	// Skipped has the lines and tags that gave no record. Show them, in case one was a child.
	Skipped []SkippedLine
	Pattern Pattern
}

// Pupil is one child's record.
type Pupil struct {
	LineNumber int    // Counts from 1, and includes blank lines.
	Source     string // The text that this record was read from.
	Name       Name
	Nickname   string
	Notes      []string
	Order      Order
	Basis      Basis
	Label      string
	Concerns   []Concern
	Cells      []Cell // All of a table's row, in order. A name from outside the tables has none.
}

// Cell is one cell of a pupil's row.
type Cell struct {
	Heading string // As it was written, or empty for a cell beyond the last heading.
	Text    string
	IsName  bool // Its column is one that the name or the nickname is read from.
}

// NeedsLook reports whether someone should check this record against its source.
func (p Pupil) NeedsLook() bool { return len(p.Concerns) > 0 }

// Name is spelled as it was pasted. A child with one name has it in Given.
type Name struct{ Given, Middle, Family, Suffix string }

// Child is what LabelsByNickname needs of a pupil.
type Child struct {
	Name     Name
	Nickname string // It isn't used if it has no letter, or is "N/A" or "none" in any case.
}

// SkippedLine is a whole line that isn't blank and gave no record, or just the tag that was cut off
// a child's line. A tag has the same LineNumber as that child.
type SkippedLine struct {
	LineNumber int
	Source     string
}

// Label is what goes on a cubby.
type Label struct {
	Text        string
	HasNamesake bool // A classmate has the same full name, so Text may not tell them apart.
}

// Pattern is the order in which a list mostly writes its names.
type Pattern struct {
	Order   Order
	Support Support
}

// Order says which part of a name was written first.
type Order uint8

const (
	GivenFirst  Order = C.classlist_Order_given_first
	FamilyFirst Order = C.classlist_Order_family_first
)

// Support says how well a list bears its pattern out.
type Support uint8

const (
	Clear   Support = C.classlist_Support_clear   // Capitals or known family names agree.
	Commas  Support = C.classlist_Support_commas  // Most names are written "Family, Given".
	Weak    Support = C.classlist_Support_weak    // The signs are slight or disputed.
	Assumed Support = C.classlist_Support_assumed // There's too little to go on.
)

// Basis says what settled a name's order. One that's listed earlier outranks a later one.
type Basis uint8

const (
	Columns     Basis = C.classlist_Basis_columns
	OneName     Basis = C.classlist_Basis_one_name
	Comma       Basis = C.classlist_Basis_comma
	Capitals    Basis = C.classlist_Basis_capitals
	KnownName   Basis = C.classlist_Basis_known_name
	ListPattern Basis = C.classlist_Basis_list_pattern
)

// Concern says why a line needs a look.
type Concern uint8

const (
	SameName         Concern = C.classlist_Concern_same_name
	OrderGuessed     Concern = C.classlist_Concern_order_guessed
	AgainstPattern   Concern = C.classlist_Concern_against_pattern
	ConflictingClues Concern = C.classlist_Concern_conflicting_clues
	UncertainSplit   Concern = C.classlist_Concern_uncertain_split
	UnclearNote      Concern = C.classlist_Concern_unclear_note
	NameInNote       Concern = C.classlist_Concern_name_in_note
	OddCharacters    Concern = C.classlist_Concern_odd_characters
	SharedLine       Concern = C.classlist_Concern_shared_line
	MayNotBePupil    Concern = C.classlist_Concern_may_not_be_pupil
	RowDoesNotFit    Concern = C.classlist_Concern_row_does_not_fit
)

var concernMessages = [...]string{
	SameName:         "a classmate has the same name",
	OrderGuessed:     "the name order is a guess",
	AgainstPattern:   "the name order differs from the list's",
	ConflictingClues: "the capitals and a known family name disagree",
	UncertainSplit:   "check which words are the family name",
	UnclearNote:      "check where the name ends and the note begins",
	NameInNote:       "a note looks like a name",
	OddCharacters:    "the name has a digit or a symbol",
	SharedLine:       "the line was read as several children",
	MayNotBePupil:    "this may not be a pupil",
	RowDoesNotFit:    "the row doesn't fit its headings",
}

// String words the concern for the person who'll check the line.
func (c Concern) String() string { return concernMessages[c] }
