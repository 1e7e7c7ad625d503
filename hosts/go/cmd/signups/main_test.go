package main

import (
	"log"
	"os"
)

func Example() {
	if err := run(os.Stdout, 100_000); err != nil {
		log.Fatal(err)
	}
	// Output:
	//   band                  wait  sign-ups  abandoned  gap (bp)  chi-square  next month
	//      0               unknown      3000      15.0%         -           -        2962
	//      1            up to 30 s     35678       5.6%         -           -       22454
	//      2   over 30, up to 60 s     31971      11.1%       545       663.8       30703
	//      3   over 60, up to 90 s     14475      20.0%       892       663.9       18137
	//      4  over 90, up to 135 s      8778      31.1%      1112       368.3       13262
	//      5            over 135 s      6098      47.0%      1585       385.1       12482
	//
	// Trend: rising
	// Drift: 0.134
	// The column now begins [2 1 5 1 1 1 1 1]
}

// With no limit on chi-square, these few sign-ups would get five bands too.
func Example_smallMonth() {
	if err := run(os.Stdout, 500); err != nil {
		log.Fatal(err)
	}
	// Output:
	//   band        wait  sign-ups  abandoned  gap (bp)  chi-square  next month
	//      0     unknown        15       6.7%         -           -          14
	//      1  up to 75 s       382       9.7%         -           -         336
	//      2   over 75 s       103      36.9%      2721        45.9         150
	//
	// Trend: rising
	// Drift: 0.047
	// The column now begins [1 1 2 1 1 1 1 1]
}
