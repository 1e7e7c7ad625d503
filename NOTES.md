# Notes

## Rules that must always hold
1. Equal values always share a band, and a larger value is never in a lower band.
2. Missing values have a band of their own, and nothing else is in it.
3. Every ordinary band meets the limits on size and events, and every two neighbors differ by as much as I asked. Rounding never decides it.
4. Outcome rates never reverse direction across the ordinary bands.
5. The counts reported for a band are those of the rows that get its number, and they add up exactly to the number of rows.
6. A call that's refused, or that stops for memory, leaves my column as it was and my job running.
7. However common one value is, the other values are grouped as finely as README.md says. With a `CutStep`, that goes for the rounded values.
8. No other merging of the fine groups that meets all my limits is better, and sound input is refused only if there's none.
9. The same rows and limits always give the same banding, even among ties. Neither the order of the rows nor work that's skipped to save time or memory changes it.
10. With a `CutStep`, every cut point is exactly a whole multiple of it: the highest value of the band below, rounded up. None is infinite, -0, or further than 10^15 from zero.
11. A cut's reported gap and chi-square are never below a limit that its two bands meet.
12. Drift counts every later row once, and is zero when the rows are spread as they were.
13. A null is never read as a cut point or a count, and what the library stored always opens.
14. If the best bands would be few with no limit on their number, a large `MaxBands` gives them within the default `MaxMemory`, in a few times what the default takes. README.md names any kind of column that costs more.
15. A `MaxMemory` that's worked out from README.md is enough for every column.

## Other rules
- Band 0 is always reported, even if it's empty.
- A fit is refused if fewer values are present than `MinRows`, as in an empty or wholly missing column.
- Too few events are reported before the fit takes any memory, so `ErrTooFewEvents` comes before `ErrMemoryLimit`.
- Among bandings that tie on error, number of bands and trend, the choice is arbitrary.
- Infinities are ordinary values, and -0 equals 0. If -infinity gets a band of its own, as it only can without a `CutStep`, then it's a cut point, which is stored in JSON as the string "-Infinity".
- With a `CutStep`, no cut point is made up at -10^15 for the values below it. Values that round up to more than 10^15 may have the last band to themselves.
- Common values are picked once. The other values' smaller share doesn't make more of them common.
- A fit that stops for memory, or that asked for over 64 MiB in all, has glibc return the process's freed memory to the system. A smaller one leaves its memory with malloc, for the next.
- If the system refuses memory before `MaxMemory` is reached, the error is a plain `ErrStopped`, since raising the limit wouldn't help.
- A stored `Drift` is refused if a band or its rows are null. A null for a trend, a drift index or a contribution is read as 0.
- Later values outside the fitted range go in the first or last ordinary band. An empty later column is refused.
- A cut's gap is never negative, whichever way the rates go.
- The evidence comes from a banding's counts alone, so its cut points are counted but not checked, and its trend is ignored. Band 0 may be empty, but its counts have to be sound too.
