# Notes

## Open questions about the spec
None.

## Rules that must always hold
1. My plant never spends more sugar than it has made or stored.
2. Nothing flows across a stem that I have cut.
3. My fruit splits only after a strain warning that I had time to read in my diary.
4. Nobody learns a true weight before show day, not even me or the steward. Nor does anyone learn the
   weather beyond the forecast.
5. The show ranks unsplit fruit by exact weight, and its results change only when a grower leaves.
6. Every plant in a season lives each day once, under the same weather, and none can hold up the rest.
7. Nobody else can give my plant orders, read my diary or my preview, or read or change my standing
   orders.
8. Standing orders never remove a fruit that I'm keeping, nor the last unsplit fruit or flower on any
   piece of my vine.
9. With standing orders, my plant grows exactly as if I had given the same jobs, water and shade by hand.
10. If I change nothing, each page that I previewed is exactly the page that my diary gets.
11. Asking for a preview changes nothing.
12. Neither readers nor finished seasons stop my season's days.
13. A day that fell due while the server was paused or couldn't save leaves me time to read and to give
    orders, within the limits in README.md.

## Other rules
- A day's orders are carried out in the order given, before that day's growth. They can be changed
  until the day is worked out. One that can't be done is skipped, and the diary says why.
- Only the order `cut` cuts a stem.
- A day has at most 320 orders, not counting standing orders, and a season at most 1,000 plants.
- Leaving orders or standing orders ignores an `idempotency-key` header, so the last to arrive counts,
  on every day that hasn't been worked out.
- Standing orders act on the plant as the day's sheet left it, before it grows: `keep`, `pinch`, `bury`,
  `ease`, and then `soil_percent`. Each job goes joint by joint: `m1`, `m1s1` to `m1s4`, `m2`, and so on.
- A sheet's `water` or `shade` order decides that for its day. Standing orders never change the grower's
  own two settings, which are used whenever none applies.
- `ease` heeds an unsplit fruit on any piece, even one that has been cut off. The diary says `eased` only
  if the day's water or shade would have been different without it.
- Standing orders come back as they were sent, but a null counts as left out. They can be read after the
  show, but not changed.
- A preview starts with today's page, and has as many as `days` asks for (1 to 7, or 1 if left out), but
  none after the forecast or day 120. After the show it's refused.
- Only a steward, whom the operator names, opens a season.
- A season starts now or within 366 days, and its day lasts from a second to a week. It can't be
  changed or called off.
- No day ends until the server has been up for half a day's length, or an hour if that's less. One that
  falls due sooner is put off until then, since a warning that nobody could have read isn't a warning.
- A machine that sleeps, or a clock that's set forward, counts as a pause. A day that couldn't be worked
  out, as for lack of memory, counts as one that couldn't be saved.
- A day never lasts less than half its length, so after an outage a season catches up at double speed,
  and the show can be later than it was announced.
- Readers are answered one at a time, and one who has waited ten seconds gets 503. While a day is due, a
  crowd gets 20 replies a second at most, but someone who is alone isn't held back.
- The server keeps 3 connections open for each MB of its memory, and closes idle or slow ones beyond that.
  Once large replies that haven't been taken fill a 32nd of its memory, the next gets 503.
- Anyone may join and enter, so one person with many accounts can grow many plants, or take every plot.
- A grower may sow until the last day ends, and has only the days that are left. There's no second
  seed, and the steward may enter like anyone else.
- A grower shows one fruit. Their heaviest unsplit one is entered for them.
- Weights are to the gram, and equal ones share a place, as in 1, 2, 2, 4. A grower with no unsplit
  fruit is listed as unplaced.
- A removed fruit can't be shown. One on a piece that has been cut off can.
- A fruit on a piece with no roots uses up the sugar that's left, and swells as it would in dry soil.
- Growers' names, their plants' names and their largest tapes are public. A grower's name may be an
  e-mail address, or look just like another's.
- Deleting an account deletes its plants, orders, standing orders, diaries and results, even after the
  show. Everyone else keeps their place, so the results can lack a first place.
- The only steward may delete their account. Nobody can then open a season until the operator names
  another, under a new name.
