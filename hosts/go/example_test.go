package classlist_test

import (
	"fmt"
	"log"

	"classlist"
)

func ExampleRead() {
	list, err := classlist.Read("1. Emma Smith\n2. Stone, Emma\n3. Sari", []string{"Smith"})
	if err != nil {
		log.Fatal(err)
	}
	for _, pupil := range list.Pupils {
		fmt.Println(pupil.Label)
		if pupil.NeedsLook() {
			fmt.Println("  check:", pupil.Source, pupil.Concerns)
		}
	}
	for _, line := range list.Skipped {
		fmt.Println("skipped:", line.Source)
	}
	// Output:
	// Emma Sm.
	// Emma St.
	// Sari
}

func ExampleReadTable() {
	list, err := classlist.ReadTable("ID,First,Last\n101,Emma,Smith\n102,Liam,Stone", nil)
	if err != nil {
		log.Fatal(err)
	}
	for _, pupil := range list.Pupils {
		for _, cell := range pupil.Cells {
			if !cell.IsName {
				fmt.Println(pupil.Label, cell.Heading, cell.Text)
			}
		}
	}
	// Output:
	// Emma ID 101
	// Liam ID 102
}
