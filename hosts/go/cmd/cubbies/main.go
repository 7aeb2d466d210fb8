// Cubbies reads a pasted class list from standard input, and prints its records and labels.
// Its arguments are the family names that the office already knows. Before them, -nicknames asks
// for labels by nickname.
package main

import (
	"fmt"
	"io"
	"os"
	"slices"
	"strings"
	"text/tabwriter"

	"classlist"
)

func main() {
	if err := run(os.Args[1:], os.Stdin, os.Stdout); err != nil {
		fmt.Fprintln(os.Stderr, err)
		os.Exit(1)
	}
}

func run(args []string, in io.Reader, out io.Writer) error {
	read, knownFamilyNames := classlist.ReadTable, args
	if len(args) > 0 && args[0] == "-nicknames" {
		read, knownFamilyNames = classlist.ReadTableByNickname, args[1:]
	}
	text, err := io.ReadAll(in)
	if err != nil {
		return err
	}
	list, err := read(string(text), knownFamilyNames)
	if err != nil {
		return err
	}
	_, err = io.WriteString(out, describe(list)+table(list.Pupils)+toCheck(list))
	return err
}

func describe(list classlist.List) string {
	// The pattern says nothing about those names, and could seem to contradict them.
	if slices.ContainsFunc(list.Pupils, func(p classlist.Pupil) bool { return p.Basis == classlist.Columns }) {
		return ""
	}
	pattern := list.Pattern
	first := map[classlist.Order]string{classlist.GivenFirst: "Given", classlist.FamilyFirst: "Family"}
	why := map[classlist.Support]string{
		classlist.Clear:   "the list shows it",
		classlist.Commas:  "most have a comma",
		classlist.Weak:    "a guess",
		classlist.Assumed: "assumed",
	}
	return fmt.Sprintf("%s names come first (%s).\n\n", first[pattern.Order], why[pattern.Support])
}

func table(pupils []classlist.Pupil) string {
	var text strings.Builder
	columns := tabwriter.NewWriter(&text, 0, 0, 2, ' ', 0)
	const headings = "LINE\tGIVEN\tFAMILY\tNICKNAME\tNOTES\tLABEL\t"
	var shown string
	if first := slices.IndexFunc(pupils, isInTable); first >= 0 {
		shown, _ = otherColumns(pupils[first])
	}
	fmt.Fprintln(columns, headings+shown)
	for _, p := range pupils {
		others, texts := otherColumns(p)
		if !isInTable(p) {
			// A shorter line would end the columns' alignment.
			texts = strings.Repeat("\t", strings.Count(shown, "\t"))
		} else if others != shown {
			shown = others
			fmt.Fprintln(columns, "\n"+headings+shown)
		}
		fmt.Fprintf(columns, "%d\t%s\t%s\t%s\t%s\t%s\t%s\n", p.LineNumber,
			cell(p.Name.Given, p.Name.Middle), cell(p.Name.Family, p.Name.Suffix),
			cell(p.Nickname), cell(strings.Join(p.Notes, "; ")), cell(p.Label), texts)
	}
	columns.Flush()
	return trimLines(text.String())
}

func isInTable(p classlist.Pupil) bool { return len(p.Cells) > 0 }

// otherColumns returns the headings and the texts of the cells that aren't names, with tabs between.
func otherColumns(p classlist.Pupil) (string, string) {
	var headings, texts []string
	for _, c := range p.Cells {
		if !c.IsName {
			headings, texts = append(headings, cell(c.Heading)), append(texts, cell(c.Text))
		}
	}
	// A row's extra cells have empty headings, and don't make it another table's.
	return strings.TrimRight(strings.Join(headings, "\t"), "\t") + "\t", strings.Join(texts, "\t") + "\t"
}

// trimLines drops the padding that empty cells leave at the end of a line.
func trimLines(text string) string {
	lines := strings.Split(text, "\n")
	for i, line := range lines {
		lines[i] = strings.TrimRight(line, " ")
	}
	return strings.Join(lines, "\n")
}

// cell joins parts with single spaces, since a tab in one would start a new column.
func cell(parts ...string) string {
	return strings.Join(strings.Fields(strings.Join(parts, " ")), " ")
}

func toCheck(list classlist.List) string {
	var text strings.Builder
	for _, p := range list.Pupils {
		for _, concern := range p.Concerns {
			fmt.Fprintf(&text, "Look at line %d (%s): %s\n", p.LineNumber, p.Label, concern)
		}
	}
	for _, line := range list.Skipped {
		fmt.Fprintf(&text, "Skipped on line %d: %s\n", line.LineNumber, line.Source)
	}
	if text.Len() == 0 {
		return ""
	}
	return "\n" + text.String()
}
