package main

import (
	_ "embed"
	"errors"
	"strings"
	"testing"

	"classlist"
)

//go:embed testdata/email.txt
var email string

//go:embed testdata/report.txt
var report string

func TestReportOfAnEmail(t *testing.T) {
	var out strings.Builder
	err := run([]string{"Nguyen", "O'Neil", "Sato"}, strings.NewReader(email), &out)
	if err != nil || out.String() != report {
		t.Errorf("got %v, and:\n%s", err, out.String())
	}
}

func TestNothingIsPrintedForAnotherEncoding(t *testing.T) {
	var out strings.Builder
	err := run(nil, strings.NewReader("Jos\xe9"), &out)
	if !errors.Is(err, classlist.ErrInvalidUTF8) || out.Len() > 0 {
		t.Errorf("got %v, and:\n%s", err, out.String())
	}
}
