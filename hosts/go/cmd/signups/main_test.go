package main

import (
	"log"
	"os"
)

func Example() {
	if err := run(os.Stdout, 100_000); err != nil {
		log.Fatal(err)
	}
	// Output:
	//   band                  wait  sign-ups  abandoned  next month
	//      0               unknown      3000      15.0%        2962
	//      1            up to 31 s     37192       5.7%       23664
	//      2   over 31, up to 57 s     28195      10.9%       27159
	//      3   over 57, up to 83 s     14245      18.4%       17132
	//      4  over 83, up to 138 s     11604      30.2%       17153
	//      5            over 138 s      5764      47.5%       11930
	//
	// Trend: rising
	// Drift: 0.133
	// The column now begins [2 1 5 1 1 1 1 1]
}
