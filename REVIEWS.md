# Reviews

## 2027-01-09, at 0347f4b

### Bugs, worst first

**1. A stranger can stop a season's days just by reading its tapes.**
- *Input:* Start the built server with `STET_MEMORY=256M`, and set up the largest season as
  slow/full_season.py does. Once it has passed day 70, keep 60 connections asking for
  `GET /seasons/:id/tapes`, with no token, each asking again as soon as it's answered. (I restarted on
  a copy of the data from day 72 for each try.)
- *Right answer:* The days go on, a second each, and callers wait or get 503 if there are too many.
  NOTES.md has a day lasting its length except after an outage, and README.md said that this season keeps
  to time in 256 MB. package.stet says that no request can hurry a season, or hold it up.
- *What it did:* `today` stayed at 75 for the whole two minutes, while all 38,638 reads got 200. About
  every two seconds the log said `day_ends is stuck … it ran out of memory`. The days went on only
  once the reads stopped, so the caller chooses how long all 1,000 growers wait. I saw no lost data.
- *Nearby:* With 16 connections it stuck on day 77, and with 4 it lost several seconds at a time. One
  grower reading their own diary on 30 connections stopped it too. It didn't stop with one connection,
  nor with 60 in 512 MB or with no limit set. A season of 1,000 uncut plants with few sheets withstood
  400 connections in 256 MB, but had days fail with 60 in 128 MB.

**2. A start that's out of range is refused without its `field`.** This one is small.
- *Input:* As the steward, `POST /seasons` with `{"name":"x","starts_at":"2020-01-01T00:00:00Z"}`, or
  with a start more than 366 days away.
- *Right answer:* 400 with `"field":"starts_at"`, since README.md says that a refusal for a bad value has
  its `field`. `"starts_at":"soon"` and `"day_seconds":0` each get theirs.
- *What it did:* 400 `{"error":"bad_start","message":"A season has to start within the coming year."}`.

### Known gaps, for the owner to decide
README.md or NOTES.md names each of these. I tried them, and each could hurt a grower.
- **A preview is shorter than its ticket asks.** `days=4` and `days=7` get 200 with three pages, and the
  reply doesn't say why. It's the open question in NOTES.md.
- **A fruit can split on warnings that nobody could read, if the server is paused and not restarted.**
  With days of a second, I paused it for 3 s (SIGSTOP) just after each warning. The fruit was warned of on
  days 55 to 57 and split on day 58, and each warning was the last page for about 20 ms of running time.
  A machine that sleeps could do the same, though it takes a pause after every warning.
- **`keep` trades grown fruit for a bud.** With `{"keep":["m15"]}`, all eight fruit, of up to 85 cm, came
  off on day 42, once m15 had a flower. A grower who is away sees no preview of that.
- **A late retry undoes a newer sheet.** 70 litres under one idempotency key, 0 under another, and then
  the first again, leaves 70 litres waiting. That could undo the easing of a strained fruit.
- **Anyone can fill a season, or pass for someone else.** One script took all 1,000 plots, from three
  addresses, and `аnn` with a Cyrillic а could join beside `ann`.
- **A winner who leaves takes first place with them.** The results then began at place 2.

### What else I tried, and found sound
- A whole season on the built server, with 12 growers racing random sheets and previews against the day's
  end, and five kills. No day or accepted sheet was lost, 1,200 previewed pages matched the diary, and
  the sugar on every page balanced.
- Strangers and the steward on a grower's routes, repeated sowing, leaving and joining again, taking a
  deleted steward's name, and odd names, numbers, queries and bodies. Deleting an account that had 300
  seasons, or 100 with full sheets, cleared its results within a second or so.
- In a scratch copy, README.md's standing orders for plants sown on days 1 to 70 (4,400 seasons), and
  heeding the first warning in 15,000 random seasons and after 1.5 million sudden floods. No fruit split,
  and the worst strain was 91.

I didn't try a full disk or damaged files.

## 2027-01-09, at a7c8400

A second look at the same code, so the two bugs above still stand.

### Bug

**3. Doing what a strain warning says can split a fruit that would have been safe.** Every warning says
"Less water or more shade will slow it." Less water speeds the fruit up if it drains a waterlogged plot,
and more shade does so on a hot day. The weather is random, so I grew twin plants in 150 seasons on the
built server. One twin changed nothing. The other followed the advice, on a day that I picked by preview.
- *Input, less water:* Both sow on day 1, order 100 litres, and put
  `{"keep":["m6","m9"],"pinch":true,"bury":true}`. After a warning with the soil over 90%, one orders
  `{"do":"water","litres":50}`.
- *Input, more shade:* Both sow on day 1, stay at 30 litres, and put
  `{"keep":["m9"],"pinch":true,"bury":true}`. After a warning with a scorching day to come, one orders
  `{"do":"shade","percent":40}`.
- *Right answer:* The twin that follows the advice swells no faster than the other, since the diary
  promises that with no exception. Or else the warning gives advice that's true for that plant and day.
- *What it did, less water:* Both were warned on day 49, at strain 69. On day 50 the one with less water
  fed its fruit 1,710 g of sugar against 1,315 g, and on day 51 `m6` split. Its twin never split, and
  showed 833 kg. In 49 of the 150 seasons, only the twin that followed the advice ever had a split.
- *What it did, more shade:* Both were warned on day 61, at strain 84. Day 62 had 89% sun and 29 degrees.
  The shaded one fed its only fruit 1,444 g against 1,165 g, and it split that day. Its twin never split,
  and showed 779 kg. That was the outcome in 5 of the 150 seasons.
- *Nearby:* It happens without picking the day. With the first input and
  `"ease":{"strain":50,"litres":50,"percent":0}` in place of the order, 66 of 100 plants had a split,
  against 43 with no `ease`. Even README.md's "No water and deep shade will slow it" can fail at 33
  degrees: 0 litres and 80% shade took a strain of 58 to 78, while the twin's fell to 50. I never saw
  that cause a split. Previews did show what was coming, but nothing tells a grower to doubt the advice.

### Known gaps, for the owner to decide
- **Finished seasons fill the memory, and then a running one stops.** README.md says that their plants
  stay in memory, but not how soon that matters. I played seasons of 1,000 growers in 256 MB, with its
  standing orders and no sheets. The ninth to twelfth, run together, stuck on days 98 and 120. The
  thirteenth, run alone, stuck on day 69. Each time I waited about two minutes, with one read a second,
  while the log said `memory is full`. A restart got them to their shows, but opening a fourteenth got
  507. No route removes a finished season, and `/healthz` still said `ok` while the thirteenth was stuck.
- **A full disk refuses orders, and the overdue day ends as soon as there's room.** I made writes fail
  for 20 s, by a limit on the size of files. Sheets and logins got 507, and within 2 s of lifting it the
  days were going again. So a grower could read a last warning, and have no chance to act on it.

### What else I tried, and found sound
- Upgrading from three earlier builds in mid-season, with random orders and kills during startup.
  Diaries, plants, orders and weather were unchanged, and each old build then refused the data.
- Data files removed, cut short, with a bit flipped, or swapped for older ones. The server refused to
  start, gave 500 for the damaged diaries, or had lost nothing. It never sent a wrong page or sheet.
- After the failed writes, no day was skipped and no refused sheet turned up.
- Deleting 400 accounts while each was sowing and leaving orders in six seasons, with ten kills. No plant
  was left behind. A second server on the same data is refused, and no day ended during a slow shutdown.
- Misspelled and repeated fields, names in other scripts, time zones, and paging through 461 seasons.
  A plant left alone gave about 100 kg, as README.md says.
