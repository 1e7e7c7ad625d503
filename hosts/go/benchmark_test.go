package riskbands

import (
	"fmt"
	"slices"
	"testing"
)

func BenchmarkFit(b *testing.B) {
	for _, size := range []struct{ rows, groups, bands int }{
		{1_000, 100, 5},
		{10_000_000, 100, 5},
		{100_000, 1_000, 10},
	} {
		b.Run(fmt.Sprintf("%+v", size), func(b *testing.B) {
			column, outcomes := staircase(size.rows)
			limits := Limits{MinRows: size.rows / 100, MaxBands: size.bands, FineGroups: size.groups}
			for b.Loop() {
				if _, err := Fit(column, outcomes, limits); err != nil {
					b.Fatal(err)
				}
			}
		})
	}
}

// In each of these, most plans tie with another, so the search has to compare them exactly.
func BenchmarkTies(b *testing.B) {
	const groups, rowsEach = 400, 400
	for name, events := range map[string]func(group int) int{
		"no events":   func(int) int { return 0 },
		"one rate":    func(int) int { return 133 },
		"ten steps":   func(group int) int { return 7 + group/40*31 },
		"even slope":  func(group int) int { return group },
		"alternating": func(group int) int { return 100 + group%2*33 },
	} {
		b.Run(name, func(b *testing.B) {
			waits := make([]Band, groups)
			for group := range waits {
				waits[group] = Band{rowsEach, events(group)}
			}
			column, outcomes := waitsFrom(0, waits).rows()
			for b.Loop() {
				if _, err := Fit(column, outcomes, Limits{MinRows: 1, MaxBands: 20, FineGroups: groups}); err != nil {
					b.Fatal(err)
				}
			}
		})
	}
}

func BenchmarkChiSquare(b *testing.B) {
	column, outcomes := tent(1_000, 100).rows()
	for b.Loop() {
		if _, err := Fit(column, outcomes, Limits{MinRows: 1, FineGroups: 1_000, MinChiSquare: 9}); err != nil {
			b.Fatal(err)
		}
	}
}

// This is the rate that README.md gives 15 to 25 s and 1 GB for, which is too slow for a test.
func BenchmarkLevelingOff(b *testing.B) {
	waits := make([]Band, 1_000)
	for wait := range waits {
		waits[wait] = Band{10_000, 500 + 10*min(wait, 300)}
	}
	column, outcomes := waitsFrom(0, waits).rows()
	want := Cuts{14, 29, 44, 59, 74, 89, 104, 119, 134, 149, 164, 180, 196, 212, 228, 244, 260, 276, 292}
	limits := Limits{MinRows: 100, FineGroups: 1_000, MaxBands: 20, MinChiSquare: 9, MaxMemory: 1e9}
	for b.Loop() {
		banding, err := Fit(column, outcomes, limits)
		if err != nil || !slices.Equal(banding.Cuts, want) || banding.Trend != Rising {
			b.Fatal(banding, err)
		}
	}
}
