// Command signups is a small job that bands sign-ups by how long they waited, and then checks a
// later month for drift. It makes up its records, where a real job would load them.
package main

import (
	"flag"
	"fmt"
	"io"
	"log"
	"math"
	"math/rand/v2"
	"os"
	"text/tabwriter"

	"riskbands"
)

func main() {
	log.SetFlags(0)
	rows := flag.Uint("rows", 100_000, "how many sign-ups to make up for each month")
	flag.Parse()
	if err := run(os.Stdout, int(*rows)); err != nil {
		log.Fatal(err)
	}
}

func run(out io.Writer, rows int) error {
	random := rand.New(rand.NewPCG(1, 2))
	waits, abandoned := makeUpMonth(random, rows, 40)
	laterWaits, _ := makeUpMonth(random, rows, 55)

	// Each band has to hold at least 5% of the sign-ups, and differ from its neighbors by more than noise.
	// It ends on a quarter of a minute, which a team can say aloud.
	//
	// A real job should also set MinEvents to 5, as README.md advises. This one leaves it out so that
	// it runs with even a few rows, where that limit would refuse a month with under 5 of an outcome.
	limits := riskbands.Limits{MinRows: max(1, rows/20), MinChiSquare: 9, CutStep: 15}
	banding, err := riskbands.FitAndRecode(waits, abandoned, limits)
	if err != nil {
		return err
	}
	evidence, err := riskbands.MeasureEvidence(banding)
	if err != nil {
		return err
	}
	drift, err := riskbands.MeasureDrift(laterWaits, banding)
	if err != nil {
		return err
	}

	table := tabwriter.NewWriter(out, 0, 0, 2, ' ', tabwriter.AlignRight)
	fmt.Fprintln(table, "band\twait\tsign-ups\tabandoned\tgap (bp)\tchi-square\tnext month\t")
	for number, band := range banding.Bands {
		rate := "-"
		if band.Rows > 0 {
			rate = fmt.Sprintf("%.1f%%", 100*band.Rate())
		}

		// A cut's figures go beside the band above it.
		gap, chiSquare := "-", "-"
		if number >= 2 {
			cut := evidence[number-2]
			gap, chiSquare = fmt.Sprintf("%.0f", cut.Gap), fmt.Sprintf("%.1f", cut.ChiSquare)
		}
		fmt.Fprintf(table, "%d\t%s\t%d\t%s\t%s\t%s\t%d\t\n",
			number, label(number, banding.Cuts), band.Rows, rate, gap, chiSquare, drift.Bands[number].Rows)
	}
	if err := table.Flush(); err != nil {
		return err
	}

	_, err = fmt.Fprintf(out, "\nTrend: %v\nDrift: %.3f\nThe column now begins %v\n",
		banding.Trend, drift.Index, waits[:min(rows, 8)])
	return err
}

func label(number int, cuts []float64) string {
	switch {
	case number == riskbands.MissingBand:
		return "unknown"
	case len(cuts) == 0:
		return "any"
	case number == 1:
		return fmt.Sprintf("up to %g s", cuts[0])
	case number == len(cuts)+1:
		return fmt.Sprintf("over %g s", cuts[number-2])
	}
	return fmt.Sprintf("over %g, up to %g s", cuts[number-2], cuts[number-1])
}

// makeUpMonth returns waits in whole seconds, of which 3% weren't recorded, and whether each
// sign-up was abandoned. That gets likelier as the wait grows.
func makeUpMonth(random *rand.Rand, rows int, medianWait float64) (waits []float64, abandoned []bool) {
	waits, abandoned = make([]float64, rows), make([]bool, rows)
	for row := range rows {
		wait := math.Round(medianWait * math.Exp(0.8*random.NormFloat64()))
		abandoned[row] = random.Float64() < 0.04+0.6*wait*wait/(wait*wait+120*120)
		if random.Float64() < 0.03 {
			wait = math.NaN()
		}
		waits[row] = wait
	}
	return waits, abandoned
}
