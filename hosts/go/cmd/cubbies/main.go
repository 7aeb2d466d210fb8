// Cubbies reads a pasted class list from standard input, and prints its records and labels.
// Its arguments are the family names that the office already knows.
package main

import (
	"fmt"
	"io"
	"os"
	"strings"
	"text/tabwriter"

	"classlist"
)

func main() {
	if err := run(os.Args[1:], os.Stdin, os.Stdout); err != nil {
		fmt.Fprintln(os.Stderr, err)
		os.Exit(1)
	}
}

func run(knownFamilyNames []string, in io.Reader, out io.Writer) error {
	text, err := io.ReadAll(in)
	if err != nil {
		return err
	}
	list, err := classlist.Read(string(text), knownFamilyNames)
	if err != nil {
		return err
	}
	_, err = io.WriteString(out, describe(list.Pattern)+table(list.Pupils)+toCheck(list))
	return err
}

func describe(pattern classlist.Pattern) string {
	first := map[classlist.Order]string{classlist.GivenFirst: "Given", classlist.FamilyFirst: "Family"}
	why := map[classlist.Support]string{
		classlist.Clear:   "the list shows it",
		classlist.Commas:  "most have a comma",
		classlist.Weak:    "a guess",
		classlist.Assumed: "assumed",
	}
	return fmt.Sprintf("%s names come first (%s).\n\n", first[pattern.Order], why[pattern.Support])
}

func table(pupils []classlist.Pupil) string {
	var text strings.Builder
	columns := tabwriter.NewWriter(&text, 0, 0, 2, ' ', 0)
	fmt.Fprintln(columns, "LINE\tGIVEN\tFAMILY\tNICKNAME\tNOTES\tLABEL")
	for _, p := range pupils {
		fmt.Fprintf(columns, "%d\t%s\t%s\t%s\t%s\t%s\n", p.LineNumber,
			cell(p.Name.Given, p.Name.Middle), cell(p.Name.Family, p.Name.Suffix),
			cell(p.Nickname), cell(strings.Join(p.Notes, "; ")), p.Label)
	}
	columns.Flush()
	return text.String()
}

// cell joins parts with single spaces, since a tab in one would start a new column.
func cell(parts ...string) string {
	return strings.Join(strings.Fields(strings.Join(parts, " ")), " ")
}

func toCheck(list classlist.List) string {
	var text strings.Builder
	for _, p := range list.Pupils {
		for _, concern := range p.Concerns {
			fmt.Fprintf(&text, "Look at line %d (%s): %s\n", p.LineNumber, p.Label, concern)
		}
	}
	for _, line := range list.Skipped {
		fmt.Fprintf(&text, "Skipped on line %d: %s\n", line.LineNumber, line.Source)
	}
	if text.Len() == 0 {
		return ""
	}
	return "\n" + text.String()
}
