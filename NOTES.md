# Notes

## Open questions
SPEC.md is silent on these. Each line says what the library does until the owner decides.

- **Which bands are best?** Those whose rates predict the outcomes with the least squared error, which are also those with the highest chi-square. Information value is the other usual choice, but it's infinite for a band where nobody, or everybody, abandons.
- **Should a small difference in rate earn a band?** Today any difference does, while the limits leave room. There's no test of significance, so the minimum size is the only guard against noise.
- **Does drift include outcome rates?** No. It compares how the rows are spread over the bands, so it needs no outcomes for the later data.

## Rules that must always hold
1. Equal values always share a band, and a larger value is never in a lower band.
2. Missing values have a band of their own, and nothing else is in it.
3. Every ordinary band meets the size limits.
4. Outcome rates never reverse direction across the ordinary bands.
5. The counts reported for a band are those of the rows that get its number, and they add up exactly to the number of rows.
6. A call that's refused leaves my column as it was.
7. Drift counts every later row once, and is zero when the rows are spread as they were.
