package classlist

import (
	"errors"
	"fmt"
	"reflect"
	"strings"
	"sync"
	"testing"
)

func expect[T any](t *testing.T, got T, err error, want T) {
	t.Helper()
	if err != nil || !reflect.DeepEqual(got, want) {
		t.Errorf("got  %+v, %v\nwant %+v", got, err, want)
	}
}

func TestEveryFieldArrives(t *testing.T) {
	source := `Núñez-Ray Jr., José F. "Pepe" (new) *`
	got, err := Read("---\n"+source+"\nAnn Lee\nSari", []string{"", "Lee"})
	expect(t, got, err, List{
		Pupils: []Pupil{
			{
				LineNumber: 2, Source: source, Name: Name{"José", "F.", "Núñez-Ray", "Jr."},
				Nickname: "Pepe", Notes: []string{"new", "*"}, Order: FamilyFirst, Basis: Comma,
				Label: "José", Concerns: []Concern{UnclearNote},
			},
			{LineNumber: 3, Source: "Ann Lee", Name: Name{Given: "Ann", Family: "Lee"}, Basis: KnownName, Label: "Ann"},
			{LineNumber: 4, Source: "Sari", Name: Name{Given: "Sari"}, Basis: OneName, Label: "Sari"},
		},
		Skipped: []SkippedLine{{1, "---"}},
		Pattern: Pattern{GivenFirst, Assumed},
	})
}

func TestATableArrivesWithItsCells(t *testing.T) {
	text := "First,Last,Bus\nZoë,Smith,,late"
	got, err := ReadTable(text, []string{"Zoë"})
	expect(t, got, err, List{
		Pupils: []Pupil{{
			LineNumber: 2, Source: "Zoë,Smith,,late", Name: Name{Given: "Zoë", Family: "Smith"},
			Order: GivenFirst, Basis: Columns, Label: "Zoë", Concerns: []Concern{RowDoesNotFit},
			Cells: []Cell{{"First", "Zoë", true}, {"Last", "Smith", true}, {"Bus", "", false}, {"", "late", false}},
		}},
		Skipped: []SkippedLine{{1, "First,Last,Bus"}},
		Pattern: Pattern{GivenFirst, Assumed},
	})
	expect(t, RowDoesNotFit.String(), nil, "the row doesn't fit its headings")

	asList, err := Read(text, nil)
	expect(t, asList.Pupils[0].Label, err, "Smith")
}

func TestADoubtfulPatternArrivesFlagged(t *testing.T) {
	list, err := Read("Mason Brown\nHenry Fox\nEmma Stone\nLiam Webb\nAna Paz Soto", []string{"Mason", "Henry"})
	expect(t, list.Pattern, err, Pattern{FamilyFirst, Weak})

	var got [][]Concern
	for _, pupil := range list.Pupils {
		expect(t, pupil.NeedsLook(), nil, true)
		got = append(got, pupil.Concerns)
	}
	guessed := []Concern{OrderGuessed}
	expect(t, got, nil, [][]Concern{guessed, guessed, guessed, guessed, {OrderGuessed, UncertainSplit}})
}

func TestEmptyInput(t *testing.T) {
	list, err := Read("", nil)
	expect(t, list, err, List{Pattern: Pattern{GivenFirst, Assumed}})
	labels, err := Labels(nil)
	expect(t, labels, err, nil)
	labels, err = LabelsByNickname(nil)
	expect(t, labels, err, nil)
}

func TestRelabelingAfterACorrection(t *testing.T) {
	names := []Name{{Given: "Ann", Family: "Lee"}, {Given: "Ann", Family: "Lee"}}
	got, err := Labels(names)
	expect(t, got, err, []Label{{"Ann Lee", true}, {"Ann Lee", true}})

	names[1].Middle = "Rose"
	got, err = Labels(names)
	expect(t, got, err, []Label{{"Ann Lee", false}, {"Ann Rose Lee", false}})
}

func TestReadingByNicknameChangesOnlyTheLabels(t *testing.T) {
	text := "Zoraida \"Zoë\" Paz\nLast,First,Goes By\nLi,Xiaoming,Sam"
	want, err := ReadTable(text, []string{"Paz"})
	expect(t, []string{want.Pupils[0].Label, want.Pupils[1].Label}, err, []string{"Zoraida", "Xiaoming"})
	want.Pupils[0].Label, want.Pupils[1].Label = "Zoë", "Sam"
	got, err := ReadTableByNickname(text, []string{"Paz"})
	expect(t, got, err, want)

	// As a list, the last cell isn't a nickname.
	want, err = Read(text, []string{"Paz"})
	expect(t, want.Pupils[0].Label, err, "Zoraida")
	want.Pupils[0].Label = "Zoë"
	got, err = ReadByNickname(text, []string{"Paz"})
	expect(t, got, err, want)
}

func TestRelabelingByNickname(t *testing.T) {
	got, err := LabelsByNickname([]Child{
		{Name{Given: "Robert", Family: "Hall"}, "Bobby"},
		{Name{Given: "Roberto", Family: "Diaz"}, "Bobby"},
		{Name{Given: "Ava", Family: "Cole"}, ""},
		{Name{Given: "Liam", Family: "Stone"}, "N/A"},
	})
	expect(t, got, err, []Label{{"Bobby H.", false}, {"Bobby D.", false}, {"Ava", false}, {"Liam", false}})
}

func TestOtherEncodingsAreRefused(t *testing.T) {
	_, inText := Read("Jos\xe9", nil)
	_, inKnown := Read("Ann", []string{"Pe\xf1a"})
	_, inName := Labels([]Name{{Family: "Pe\xf1a"}})
	_, inTable := ReadTable("Name,Bus\nJos\xe9,4", nil)
	_, inNickname := LabelsByNickname([]Child{{Nickname: "Zo\xeb"}})
	for _, err := range []error{inText, inKnown, inName, inTable, inNickname} {
		if !errors.Is(err, ErrInvalidUTF8) {
			t.Errorf("got %v", err)
		}
	}
}

func TestCallsAtTheSameTime(t *testing.T) {
	var group sync.WaitGroup
	for letter := 'a'; letter <= 'p'; letter++ {
		group.Add(1)
		go func() {
			defer group.Done()
			family := fmt.Sprintf("Sat%c", letter)
			for range 100 {
				list, err := Read(family+" Ken\nLI Wei", []string{family})
				expect(t, list.Pattern, err, Pattern{FamilyFirst, Clear})
				expect(t, list.Pupils[0].Name, err, Name{Given: "Ken", Family: family})
			}
		}()
	}
	group.Wait()
}

func TestAWholeDistrictWithOneGivenName(t *testing.T) {
	const count = 26 * 26 * 26
	var text strings.Builder
	var known []string
	for i := range count {
		known = append(known, fmt.Sprintf("Qu%c%c%cson", 'a'+i/676, 'a'+i/26%26, 'a'+i%26))
		fmt.Fprintf(&text, "%d. %s Zoë (new)\n", i+1, known[i])
	}

	list, err := Read(text.String(), known)
	expect(t, len(list.Pupils), err, count)
	for i, pupil := range list.Pupils {
		if pupil.Label != "Zoë "+known[i][:5]+"." || pupil.NeedsLook() {
			t.Fatalf("got %+v", pupil)
		}
	}
}

func TestAWholeDistrictInOneTable(t *testing.T) {
	const count = 26 * 26 * 26
	var text strings.Builder
	text.WriteString("ID,Last,First\n")
	for i := range count {
		fmt.Fprintf(&text, "%d,Qu%c%c%cson,Zoë\n", i, 'a'+i/676, 'a'+i/26%26, 'a'+i%26)
	}

	list, err := ReadTable(text.String(), nil)
	expect(t, len(list.Pupils), err, count)
	for i, pupil := range list.Pupils {
		if pupil.Label != "Zoë "+pupil.Name.Family[:5]+"." || pupil.Cells[0].Text != fmt.Sprint(i) || pupil.NeedsLook() {
			t.Fatalf("got %+v", pupil)
		}
	}
}
