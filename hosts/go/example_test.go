package classlist_test

import (
	"fmt"
	"log"

	"classlist"
)

func ExampleRead() {
	list, err := classlist.Read("1. Emma Smith\n2. Stone, Emma\n3. Sari", []string{"Smith"})
	if err != nil {
		log.Fatal(err)
	}
	for _, pupil := range list.Pupils {
		fmt.Println(pupil.Label)
		if pupil.NeedsLook() {
			fmt.Println("  check:", pupil.Source, pupil.Concerns)
		}
	}
	for _, line := range list.Skipped {
		fmt.Println("skipped:", line.Source)
	}
	// Output:
	// Emma Sm.
	// Emma St.
	// Sari
}
