# Notes

## Open questions about the spec
- **What cuts a stem?** The spec says that nothing flows across a cut stem, but none of its orders
  makes one. There is a sixth order, `cut`, and nothing else cuts.
- **Who starts a season?** A steward, whom the operator names. Anyone may join and enter.
- **Is a warning that nobody could have read a warning?** Taken as no. After an outage the missed
  days aren't worked out in one burst, and none ends until the server has been up for a while, so the
  show can be later than it was announced. That wait is an hour at most. A longer one would give more
  time to read, but a server that's restarted more often than that never ends a day.
- **May a grower show several fruit?** No. Their heaviest unsplit fruit is entered for them.
- **Should anyone be able to join?** They can, so one person with many accounts can grow many plants,
  or take all of a season's plots. The alternative is that the steward invites each grower.
- **May a grower's name be an e-mail address, or look just like another's?** It may, and it's public.
  The alternative is a separate name for the show, in plain letters.
- **Does leaving after the show erase a result?** Yes, so the results can lack a first place. The
  alternative is to keep the row without its names.
- **May the only steward delete their account?** Yes. Nobody can then open a season until the operator
  names another, under a new name.

## Rules that must always hold
1. My plant never spends more sugar than it has made or stored.
2. Nothing flows across a stem that I have cut.
3. My fruit splits only after a strain warning that I had time to read in my diary.
4. Nobody learns a true weight before show day, not even me or the steward. Nor does anyone learn the
   weather beyond the forecast.
5. The show ranks unsplit fruit by exact weight, and its results change only when a grower leaves.
6. Every plant in a season lives each day once, under the same weather, and none can hold up the rest.
7. Nobody else can give my plant orders or read my diary.

## Other rules
- A day's orders are carried out in the order given, before that day's growth. They can be changed
  until the day is worked out. One that can't be done is skipped, and the diary says why.
- A day has at most 320 orders, and a season at most 1,000 plants.
- Leaving orders ignores an `idempotency-key` header, so the last sheet to arrive is the one that counts.
- A season starts now or within 366 days, and its day lasts from a second to a week. It can't be
  changed or called off.
- No day ends until the server has been up for half a day's length, or an hour if that's less. One that
  falls due sooner is put off until then.
- A day never lasts less than half its length, so after an outage a season catches up at double speed.
- A grower may sow until the last day ends, and has only the days that are left. There's no second
  seed, and the steward may enter like anyone else.
- Weights are to the gram, and equal ones share a place, as in 1, 2, 2, 4. A grower with no unsplit
  fruit is listed as unplaced.
- A removed fruit can't be shown. One on a piece that has been cut off can.
- A fruit on a piece with no roots uses up the sugar that's left, and swells as it would in dry soil.
- Growers' names, their plants' names and their largest tapes are public.
- Deleting an account deletes its plants, diaries and results. Everyone else keeps their place.
