package main

import (
	"log"
	"os"
)

func Example() {
	if err := run(os.Stdout, 100_000); err != nil {
		log.Fatal(err)
	}
	// Output:
	//   band                  wait  sign-ups  abandoned  gap (bp)  chi-square  next month
	//      0               unknown      3000      15.0%         -           -        2962
	//      1            up to 31 s     37192       5.7%         -           -       23664
	//      2   over 31, up to 57 s     28195      10.9%       518       589.4       27159
	//      3   over 57, up to 83 s     14245      18.4%       754       463.2       17132
	//      4  over 83, up to 138 s     11604      30.2%      1178       491.0       17153
	//      5            over 138 s      5764      47.5%      1728       499.4       11930
	//
	// Trend: rising
	// Drift: 0.133
	// The column now begins [2 1 5 1 1 1 1 1]
}

// With no limit on chi-square, these few sign-ups would get five bands too.
func Example_smallMonth() {
	if err := run(os.Stdout, 500); err != nil {
		log.Fatal(err)
	}
	// Output:
	//   band        wait  sign-ups  abandoned  gap (bp)  chi-square  next month
	//      0     unknown        15       6.7%         -           -          14
	//      1  up to 73 s       375       9.3%         -           -         327
	//      2   over 73 s       110      36.4%      2703        47.5         159
	//
	// Trend: rising
	// Drift: 0.049
	// The column now begins [1 1 2 1 1 1 1 1]
}
