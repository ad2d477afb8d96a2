package collator_test

import (
	"errors"
	"fmt"
	"log"

	"collator"
)

// README.md shows this example.
func Example() {
	styles := []collator.Style{{Name: "city", MinLength: 275, MaxLength: 285}}
	counted := []string{"P0"} // The batches that your tally already has.
	c, err := collator.New(styles, counted)
	if err != nil {
		log.Fatal(err)
	}
	defer c.Close()

	for _, record := range []collator.Record{
		collator.Card{Batch: "P1", Count: 1, Feed: 40},
		collator.Page{Feed: 41, Side: collator.Back, Style: "city", Length: 280},
		collator.Page{Feed: 41, Side: collator.Front, Style: "city", Length: 280},
		collator.EndOfStack{},
	} {
		outcome, err := c.Push("north", record)
		if err != nil {
			log.Fatal(err)
		}
		if batch := outcome.Released; batch != nil {
			fmt.Println("count", batch.Card.Batch, batch.Sheets)
		}
		if hold := outcome.Held; hold != nil {
			fmt.Println("inspect", hold.Card.Batch, hold.Findings)
		}
		if notice := outcome.Notice; notice != nil {
			fmt.Println(notice)
		}
	}
	// Output: count P1 [{41 city true}]
}

// README.md shows this example too.
func ExampleNewWithManifest() {
	styles := []collator.Style{{Name: "city", MinLength: 275, MaxLength: 285}}
	manifest := []collator.Entry{{Batch: "P1", Sheets: 3, Styles: []string{"city"}}}
	c, err := collator.NewWithManifest(styles, nil, manifest)
	if err != nil {
		log.Fatal(err)
	}
	defer c.Close()

	// One of P1's sheets turns out to be torn, so its card now has to count 2.
	replaced, err := c.List(collator.Entry{Batch: "P1", Sheets: 3, SetAside: 1, Styles: []string{"city"}})
	if refusal := collator.Refusal(0); errors.As(err, &refusal) {
		fmt.Println("tell staff:", refusal)
	} else if err != nil {
		log.Fatal(err)
	} else if replaced != nil {
		fmt.Println("log the old entry:", *replaced)
	}

	report, err := c.Reconcile()
	if err != nil {
		log.Fatal(err)
	}
	fmt.Printf("%+v\n", report.Totals)
	// Output:
	// log the old entry: {P1 3 0 [city]}
	// {Listed:3 Released:0 SetAside:1 Outstanding:2}
}
