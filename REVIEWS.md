# Reviews

## 2027-01-09, at 0347f4b

### Bugs, worst first

**1. A stranger can stop a season's days just by reading its tapes.**
- *Input:* Start the built server with `STET_MEMORY=256M`, and set up the largest season as
  slow/full_season.py does. Once it has passed day 70, keep 60 connections asking for
  `GET /seasons/:id/tapes`, with no token, each asking again as soon as it's answered. (I restarted on
  a copy of the data from day 72 for each try.)
- *Right answer:* The days go on, a second each, and callers wait or get 503 if there are too many.
  NOTES.md has a day lasting its length except after an outage, and README.md said that this season keeps
  to time in 256 MB. package.stet says that no request can hurry a season, or hold it up.
- *What it did:* `today` stayed at 75 for the whole two minutes, while all 38,638 reads got 200. About
  every two seconds the log said `day_ends is stuck … it ran out of memory`. The days went on only
  once the reads stopped, so the caller chooses how long all 1,000 growers wait. I saw no lost data.
- *Nearby:* With 16 connections it stuck on day 77, and with 4 it lost several seconds at a time. One
  grower reading their own diary on 30 connections stopped it too. It didn't stop with one connection,
  nor with 60 in 512 MB or with no limit set. A season of 1,000 uncut plants with few sheets withstood
  400 connections in 256 MB, but had days fail with 60 in 128 MB.

**2. A start that's out of range is refused without its `field`.** This one is small.
- *Input:* As the steward, `POST /seasons` with `{"name":"x","starts_at":"2020-01-01T00:00:00Z"}`, or
  with a start more than 366 days away.
- *Right answer:* 400 with `"field":"starts_at"`, since README.md says that a refusal for a bad value has
  its `field`. `"starts_at":"soon"` and `"day_seconds":0` each get theirs.
- *What it did:* 400 `{"error":"bad_start","message":"A season has to start within the coming year."}`.

### Known gaps, for the owner to decide
README.md or NOTES.md names each of these. I tried them, and each could hurt a grower.
- **A preview is shorter than its ticket asks.** `days=4` and `days=7` get 200 with three pages, and the
  reply doesn't say why. It's the open question in NOTES.md.
- **A fruit can split on warnings that nobody could read, if the server is paused and not restarted.**
  With days of a second, I paused it for 3 s (SIGSTOP) just after each warning. The fruit was warned of on
  days 55 to 57 and split on day 58, and each warning was the last page for about 20 ms of running time.
  A machine that sleeps could do the same, though it takes a pause after every warning.
- **`keep` trades grown fruit for a bud.** With `{"keep":["m15"]}`, all eight fruit, of up to 85 cm, came
  off on day 42, once m15 had a flower. A grower who is away sees no preview of that.
- **A late retry undoes a newer sheet.** 70 litres under one idempotency key, 0 under another, and then
  the first again, leaves 70 litres waiting. That could undo the easing of a strained fruit.
- **Anyone can fill a season, or pass for someone else.** One script took all 1,000 plots, from three
  addresses, and `аnn` with a Cyrillic а could join beside `ann`.
- **A winner who leaves takes first place with them.** The results then began at place 2.

### What else I tried, and found sound
- A whole season on the built server, with 12 growers racing random sheets and previews against the day's
  end, and five kills. No day or accepted sheet was lost, 1,200 previewed pages matched the diary, and
  the sugar on every page balanced.
- Strangers and the steward on a grower's routes, repeated sowing, leaving and joining again, taking a
  deleted steward's name, and odd names, numbers, queries and bodies. Deleting an account that had 300
  seasons, or 100 with full sheets, cleared its results within a second or so.
- In a scratch copy, README.md's standing orders for plants sown on days 1 to 70 (4,400 seasons), and
  heeding the first warning in 15,000 random seasons and after 1.5 million sudden floods. No fruit split,
  and the worst strain was 91.

I didn't try a full disk or damaged files.
