# Notes

## Open questions about the spec
- **What cuts a stem?** The spec says that nothing flows across a cut stem, but none of its orders
  makes one. There is a sixth order, `cut`, and nothing else cuts.
- **Who starts a season?** A steward, whom the operator names. Anyone may join and enter.
- **Is a warning that nobody could have read a warning?** Taken as no. After an outage the missed
  days aren't worked out in one burst, so the show can be later than it was announced.
- **May a grower show several fruit?** No. Their heaviest unsplit fruit is entered for them.

## Rules that must always hold
1. My plant never spends more sugar than it has made or stored.
2. Nothing flows across a stem that I have cut.
3. My fruit splits only after a strain warning that I had time to read in my diary.
4. Nobody learns a true weight before show day, not even me or the steward.
5. The show ranks unsplit fruit by exact weight, and its results never change.
6. Every plant in a season lives each day once, under the same weather.
7. Nobody else can give my plant orders or read my diary.
