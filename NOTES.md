# Notes

## Open questions
- Should a stored band that leaves out `Rows` or `Events` be refused, as a null is? It's read as 0, and the library never writes one.

## Rules that must always hold
1. Equal values always share a band, and a larger value is never in a lower band.
2. Missing values have a band of their own, and nothing else is in it.
3. Every ordinary band meets the size limits.
4. Outcome rates never reverse direction across the ordinary bands.
5. The counts reported for a band are those of the rows that get its number, and they add up exactly to the number of rows.
6. A call that's refused leaves my column as it was.
7. Drift counts every later row once, and is zero when the rows are spread as they were.
8. However common one value is, the other values are grouped as finely as the README says. With a `CutStep`, that goes for the rounded values.
9. A fit that stops for memory leaves my column as it was, and my job running.
10. Every ordinary band has the events that I asked for, and every two neighbors differ by as much as I asked. Rounding never decides it.
11. No other merging of the fine groups that meets all my limits is better, and sound input is refused only if there's none.
12. A fit that sets none of `MinEvents`, `MinGap`, `MinChiSquare` and `CutStep` gives just what it gave before there were such limits.
13. A cut's reported gap and chi-square are never below a limit that its two bands meet.
14. With a `CutStep`, every cut point is exactly a whole multiple of it: the highest value of the band below, rounded up. None is infinite, -0, or further than 10^15 from zero.
15. A fit without a `CutStep` gives just what it gave before there was one, as quickly.
16. A null is never read as a cut point or a count, and what the library stored always opens.
17. If the best bands would be few with no limit on their number, a large `MaxBands` gives them within the default `MaxMemory`, in a few times what the default takes. README.md names any kind of column that costs more.
18. Work that's skipped to save time or memory never changes a banding, even among ties.
19. A `MaxMemory` that's worked out from README.md is enough for every column.

## Other rules
- The limits and the trend apply only to ordinary bands. Band 0 is always reported, even if it's empty.
- A fit is refused if fewer values are present than the minimum size, as in an empty or wholly missing column.
- Too few events are reported before the fit takes any memory, so `ErrTooFewEvents` comes before `ErrMemoryLimit`.
- Unless `MinGap` or `MinChiSquare` is set, any difference in rate may earn a band, while the other limits leave room.
- Neighboring bands only have the same rate if the maximum size forces a split. If all have the same rate, the result has no trend.
- Squared errors are compared exactly. If two bandings have the same, the one with fewer bands wins, and then the rising one. Among any that still tie, the choice is arbitrary, but the same rows always give the same one. Setting a `MinEvents`, `MinGap` or `MinChiSquare` that the answer already meets doesn't change it.
- Without a `CutStep`, a cut point is always a value from the column. With or without one, the order of the rows makes no difference.
- With a `CutStep`, the values are rounded up before the fine groups are formed, so the counts and all the limits hold at the round cut points. Values that round to the same multiple always share a band, even if `MaxRows` then can't be met.
- A value that rounds up to less than -10^15 counts as the lowest rounded value that's in range, so it never has a band of its own. Nor is a cut point made up at -10^15 for it. Values that round up to more than 10^15 count as one value, which may have the last band to itself.
- Common values are picked once, by the even share of all the rows that have a value. The other values' smaller share doesn't make more of them common.
- A fit that stops for memory, or that asked for over 64 MiB in all, has glibc return the process's freed memory to the system. A smaller one leaves its memory with malloc, for the next.
- If the system refuses memory before `MaxMemory` is reached, the error is a plain `ErrStopped`, since raising the limit wouldn't help.
- Infinities are ordinary values, and -0 equals 0. If -infinity gets a band of its own, as it only can without a `CutStep`, then it's a cut point, which is stored in JSON as the string "-Infinity".
- A stored `Drift` is refused if a band or its rows are null. A null for a trend, a drift index or a contribution is read as 0.
- Later values outside the fitted range go in the first or last ordinary band.
- In the drift index, a band's share counts as at least 0.0001, so an empty band gives a finite index. An empty later column is refused.
- A cut's gap is never negative, whichever way the rates go.
- The evidence comes from a banding's counts alone, so its cut points are counted but not checked, and its trend is ignored. Band 0 may be empty, but its counts have to be sound too.
