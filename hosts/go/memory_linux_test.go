package riskbands

import (
	"fmt"
	"math"
	"os"
	"os/exec"
	"runtime"
	"strings"
	"testing"
)

// processMemory returns a line of /proc/self/status, in bytes.
func processMemory(t *testing.T, name string) int {
	t.Helper()
	status, err := os.ReadFile("/proc/self/status")
	if err != nil {
		t.Fatal(err)
	}
	_, line, _ := strings.Cut(string(status), name+":")
	var kibibytes int
	if _, err := fmt.Sscan(line, &kibibytes); err != nil {
		t.Fatal(err)
	}
	return kibibytes << 10
}

// runAlone runs a subtest in a process of its own, so that no other test adds to its memory.
func runAlone(t *testing.T, name string, test func(t *testing.T)) {
	t.Run(name, func(t *testing.T) {
		if os.Getenv("RISKBANDS_TEST_IS_ALONE") != "" {
			test(t)
			return
		}
		command := exec.Command(os.Args[0], "-test.run", "^"+t.Name()+"$")
		command.Env = append(os.Environ(), "RISKBANDS_TEST_IS_ALONE=1")
		if output, err := command.CombinedOutput(); err != nil {
			t.Errorf("%v\n%s", err, output)
		}
	})
}

// This asks the system, since that's what would kill the job.
func TestTheProcessGrowsByNoMoreThanTheLimitAndShrinksAgain(t *testing.T) {
	const limit = 100 << 20
	const slack = 8 << 20 // This is for malloc's own records, and for Go.
	for name, each := range map[string]struct {
		rows   func() ([]float64, []bool)
		limits Limits
	}{
		"many rows":   {func() ([]float64, []bool) { return staircase(10_000_000) }, Limits{}},
		"many groups": {func() ([]float64, []bool) { return staircase(100_000) }, Limits{FineGroups: 5_000}},
		"many bands":  {slope(300).rows, Limits{FineGroups: 300, MaxBands: math.MaxInt}},
		"chi-square":  {tent(1_000, 100).rows, Limits{FineGroups: 1_000, MinChiSquare: 1}},
	} {
		runAlone(t, name, func(t *testing.T) {
			column, outcomes := each.rows()
			each.limits.MinRows, each.limits.MaxMemory = 1, limit
			before := processMemory(t, "VmRSS")
			for range 3 {
				_, err := FitAndRecode(column, outcomes, each.limits)
				expectError(t, err, ErrMemoryLimit)
				if grown := processMemory(t, "VmHWM") - before; grown > limit+slack {
					t.Fatalf("the process grew by %d MiB", grown>>20)
				}
				if kept := processMemory(t, "VmRSS") - before; kept > slack {
					t.Fatalf("the process kept %d MiB", kept>>20)
				}
			}
		})
	}
}

// Go moves a job from thread to thread, and malloc keeps a pool for each.
func TestFitsThatSucceedDoNotPileUpMemory(t *testing.T) {
	runAlone(t, "four threads", func(t *testing.T) {
		column, outcomes := slope(600).rows()
		limits := Limits{MinRows: 1, FineGroups: 600, MaxBands: 20, MaxMemory: 400 << 20}
		before := processMemory(t, "VmRSS")
		for range 4 {
			done := make(chan error)
			go func() {
				// This keeps the thread busy, so that the next fit gets another.
				runtime.LockOSThread()
				_, err := Fit(column, outcomes, limits)
				done <- err
				<-t.Context().Done()
			}()
			expectError(t, <-done, nil)
		}
		if grown := processMemory(t, "VmHWM") - before; grown > limits.MaxMemory {
			t.Errorf("the process grew by %d MiB", grown>>20)
		}
	})
}

// In a new process, one of this fit's reallocs succeeds but leaves errno at ENOMEM.
func TestFiveThousandGroupsStopWithTheErrorForMemory(t *testing.T) {
	runAlone(t, "by default", func(t *testing.T) {
		column, outcomes := staircase(500_000)
		_, err := Fit(column, outcomes, Limits{MinRows: 100, FineGroups: 5_000})
		expectError(t, err, ErrMemoryLimit)
	})
}
