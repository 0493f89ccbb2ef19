# Notes

## Rules that must always hold
1. My plant never spends more sugar than it has made or stored.
2. Nothing flows across a stem that I have cut.
3. My fruit splits only after a strain warning that I had time to read in my diary.
4. Nobody learns a true weight before show day, not even me or the steward. Nor does anyone learn the
   weather beyond the forecast.
5. The show ranks unsplit fruit by exact weight, and its results change only when a grower leaves.
6. Every plant in a season lives each day once, under the same weather. No plant, reader or finished
   season can hold up the days.
7. Nobody else can give my plant orders, read my diary or my preview, or read or change my standing
   orders.
8. Standing orders never remove a fruit that I'm keeping, nor the last unsplit fruit or flower on any
   piece of my vine.
9. With standing orders, my plant grows exactly as if I had given the same jobs, water and shade by hand.
10. Asking for a preview changes nothing, and if I change nothing either, each page that I previewed is
    exactly the page that my diary gets.
11. After a restart, a pause or a failure to save, I have time to read and to give orders before my day
    ends, within the limits in README.md.

## Other rules
- A season starts now or within 366 days, and its day lasts from a second to a week. It can't be
  changed or called off.
- A day has at most 320 orders, not counting standing orders, and a season at most 1,000 plants.
- One person with many accounts can grow many plants, or take every plot.
- A grower may sow until the last day ends, and has only the days that are left. There's no second
  seed, and the steward may enter like anyone else.
- Growers' names and their plants' names are public. A grower's name may be an e-mail address, or look
  just like another's.
- Leaving orders or standing orders ignores an `idempotency-key` header, so the last to arrive counts,
  on every day that hasn't been worked out.
- Only the order `cut` cuts a stem.
- Each job of a standing order goes joint by joint: `m1`, `m1s1` to `m1s4`, `m2`, and so on.
- `ease` heeds an unsplit fruit even on a piece that has been cut off.
- Standing orders come back as they were sent, but a null counts as left out.
- A fruit on a piece with no roots uses up the sugar that's left, and swells as it would in dry soil.
- A removed fruit can't be shown. One on a piece that has been cut off can.
- Deleting an account deletes its plants, orders, standing orders, diaries and results, even after the
  show. Everyone else keeps their place, so the results can lack a first place.
- Readers are answered one at a time, and one who has waited ten seconds gets 503. While a day is due, a
  crowd gets 20 replies a second at most, but someone who is alone isn't held back.
