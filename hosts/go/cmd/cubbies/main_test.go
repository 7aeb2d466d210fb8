package main

import (
	_ "embed"
	"errors"
	"strings"
	"testing"

	"classlist"
)

//go:embed testdata/email.txt
var email string

//go:embed testdata/report.txt
var report string

func TestReportOfAnEmail(t *testing.T) {
	var out strings.Builder
	err := run([]string{"Nguyen", "O'Neil", "Sato"}, strings.NewReader(email), &out)
	if err != nil || out.String() != report {
		t.Errorf("got %v, and:\n%s", err, out.String())
	}
}

func TestOnlyTheFirstArgumentAsksForNicknames(t *testing.T) {
	for args, want := range map[string]string{
		"-nicknames Nguyen O'Neil Sato": strings.Replace(report, " Robert\n", " Bobby\n", 1),
		"Nguyen -nicknames O'Neil Sato": report,
	} {
		var out strings.Builder
		err := run(strings.Fields(args), strings.NewReader(email), &out)
		if err != nil || out.String() != want {
			t.Errorf("%s: got %v, and:\n%s", args, err, out.String())
		}
	}
}

func TestReportOfTables(t *testing.T) {
	for paste, want := range map[string]string{
		"Pat\nID,First,Last,MI,Bus\n101,Emma,Smith,J.,12,late\n102,Bo,Fox\nName|Allergy\nSari|nuts\teggs": `
LINE  GIVEN    FAMILY  NICKNAME  NOTES  LABEL  ID   Bus
1     Pat                               Pat
3     Emma J.  Smith                    Emma   101  12   late
4     Bo       Fox                      Bo     102

LINE  GIVEN  FAMILY  NICKNAME  NOTES  LABEL  Allergy
6     Sari                            Sari   nuts eggs

Look at line 1 (Pat): this may not be a pupil
Look at line 3 (Emma): the row doesn't fit its headings
Skipped on line 2: ID,First,Last,MI,Bus
Skipped on line 5: Name|Allergy
`,
		"Student ID,Name,Allergy,Bus\nPat\n7,Emma Smith,,4": `
Given names come first (assumed).

LINE  GIVEN  FAMILY  NICKNAME  NOTES  LABEL  Student ID  Allergy  Bus
2     Pat                             Pat
3     Emma   Smith                    Emma   7                    4

Look at line 2 (Pat): this may not be a pupil
Skipped on line 1: Student ID,Name,Allergy,Bus
`,
	} {
		var out strings.Builder
		if err := run(nil, strings.NewReader(paste), &out); err != nil || out.String() != want[1:] {
			t.Errorf("got %v, and:\n%s", err, out.String())
		}
	}
}

func TestReportOfNoInput(t *testing.T) {
	const want = "Given names come first (assumed).\n\nLINE  GIVEN  FAMILY  NICKNAME  NOTES  LABEL\n"
	var out strings.Builder
	if err := run(nil, strings.NewReader(""), &out); err != nil || out.String() != want {
		t.Errorf("got %v, and:\n%s", err, out.String())
	}
}

func TestNothingIsPrintedForAnotherEncoding(t *testing.T) {
	for _, args := range [][]string{nil, {"-nicknames"}} {
		var out strings.Builder
		err := run(args, strings.NewReader("Jos\xe9"), &out)
		if !errors.Is(err, classlist.ErrInvalidUTF8) || out.Len() > 0 {
			t.Errorf("%v: got %v, and:\n%s", args, err, out.String())
		}
	}
}
