package collator_test

import (
	"fmt"
	"log"

	"collator"
)

// README.md shows this example.
func Example() {
	styles := []collator.Style{{Name: "city", MinLength: 275, MaxLength: 285}}
	counted := []string{"P0"} // The batches that your tally already has.
	c, err := collator.New(styles, counted)
	if err != nil {
		log.Fatal(err)
	}
	defer c.Close()

	for _, record := range []collator.Record{
		collator.Card{Batch: "P1", Count: 1, Feed: 40},
		collator.Page{Feed: 41, Side: collator.Back, Style: "city", Length: 280},
		collator.Page{Feed: 41, Side: collator.Front, Style: "city", Length: 280},
		collator.EndOfStack{},
	} {
		outcome, err := c.Push("north", record)
		if err != nil {
			log.Fatal(err)
		}
		if batch := outcome.Released; batch != nil {
			fmt.Println("count", batch.Card.Batch, batch.Sheets)
		}
		if hold := outcome.Held; hold != nil {
			fmt.Println("inspect", hold.Card.Batch, hold.Findings)
		}
		if notice := outcome.Notice; notice != nil {
			fmt.Println(notice)
		}
	}
	// Output: count P1 [{41 city true}]
}
