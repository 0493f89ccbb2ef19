# The Giant Pumpkin Season

This is a server for an idle growing contest, which is played with JSON over HTTP. Each grower raises
one pumpkin plant for 120 days, under the same invented weather as everyone else. You leave orders, the
plant lives a day at a time, and your diary says how it went. True weights are secret until show day,
when the heaviest unsplit fruit wins.

## Play a season in two minutes

You need Stet, curl and Python 3. Run these in one shell, from the top of the project.

First build the server, and start it with an empty folder for its data. The steward is the one account
that can open a season.

```sh
stet build
DATA=$(mktemp -d) STEWARD_NAME=steward STEWARD_PASSWORD='choose a password' tmp/main &
server=$! url=127.0.0.1:8080
until curl -sf $url/healthz; do sleep 1; done
call() { curl -s "$@"; echo; }
field() { python3 -c "import json, sys; print(json.load(sys.stdin)['$1'])"; }
```

Next the steward opens a season, and Ann joins and sows a seed. She leaves standing orders, which look
after her plant every day, and a sheet of orders for day 20. A day usually lasts a real day, but here it
lasts a second, so paste this block all at once.

```sh
steward=$(call $url/login --json '{"name":"steward","password":"choose a password"}' | field token)
id=$(call $url/seasons --oauth2-bearer $steward --json '{"name":"Trial","day_seconds":1}' | field id)
ann=$(call $url/join --json '{"name":"ann","password":"a long password"}' | field token)
plant=$url/seasons/$id/plant
call $plant --oauth2-bearer $ann --json '{"name":"Goliath"}'
call -X PUT $plant/standing --oauth2-bearer $ann --json \
  '{"keep":["m9"],"pinch":true,"bury":true,"soil_percent":75,
    "ease":{"strain":50,"litres":0,"percent":80}}'
call -X PUT $plant/orders/20 --oauth2-bearer $ann --json '{"orders":[{"do":"water","litres":50}]}'
```

While the plant grows, Ann can preview its next days, read her diary and look at a sketch of the vine.

```sh
call "$plant/preview?days=3" --oauth2-bearer $ann
sleep 20
call $plant/diary --oauth2-bearer $ann
call $plant/sketch --oauth2-bearer $ann
```

The results are refused until day 120 has ended. This waits for them, and then stops the server.

```sh
until curl -sf $url/seasons/$id/results; do sleep 5; done
kill $server
```

They look like this, though the weather and the seed differ each time:

    {"placings":[{"place":1,"grower":"ann","plant":"Goliath","at":"m9","tape_cm":411,"grams":887445}],"unplaced":[]}

## How to grow a giant

The main vine runs from the crown, `m0`, to `m15`. Each joint after the crown has a side vine, such
as `m7s1` to `m7s4`, and every joint has a leaf. Flowers come at `m6`, `m9`, `m12` and `m15`, and at
`s3` on the even side vines. The sketch shows how far yours has got:

              s1   s2   s3   s4
    m0   #
         |
    m1   o----o----o- / o----o>
         |
    m2   #----o----o----@----o>

    o leaf   # rooted   * flower   @ fruit   x split   > growing tip   / cut

Each day a leaf makes sugar from light, warmth and water, and pays its own upkeep. The rest goes to
the roots, tips and fruit, and most to those that are near and hungry. What nobody wants is stored.

A day's orders are carried out in the order given, before that day's growth. You can change them until
the day ends. One that can't be done is skipped, and the diary says why.

| Order | What it does |
|-|-|
| `{"do":"water","litres":50}` | Sets the daily watering, from 0 to 100 (30 at first). Roots work best with the soil from 65% to 90%, but the wetter it is, the faster a fruit swells. |
| `{"do":"shade","percent":40}` | Sets the shade, from 0 to 80 (0 at first). It costs light, but cools the plant, saves water and keeps the fruit's skin supple. |
| `{"do":"pinch","at":"m7s4"}` | Stops a tip. One that has reached the edge of the plot (`s4` or `m15`) wastes sugar until you do. |
| `{"do":"bury","at":"m7"}` | Roots a joint that has no fruit. That costs sugar, but the crown alone can't water a full vine. |
| `{"do":"remove","at":"m6"}` | Takes off a fruit or a flower, which leaves more for the others. |
| `{"do":"cut","at":"m7s1"}` | Cuts the stem that leads into a joint. What's beyond lives on its own roots and leaves, if it can. |

A fruit that swells faster than its skin can stretch builds up strain, by at most 20 a day. From 50
the diary warns you each day, and at 100 it splits. No water and 80% shade usually slow it, but
easing can speed it up, so check the preview:
- Less water speeds a fruit up when it drains a waterlogged plot, since roots struggle while the soil
  is over 90%, and recover as soon as it isn't.
- More shade can speed it up on a day over 27 degrees, by cooling the plant, or when the leaves are
  short of water, since they then drink less. It also keeps the soil wetter, which swells a fruit.

Left alone, a plant gives about 100 kg. With one fruit, a buried main vine and an eye on the strain, it
can pass 1,000 kg, which tapes at about 420 cm. The tape is only a guide: each seed secretly goes up
to 5% heavy or light.

At the show, your heaviest unsplit fruit is entered for you. Weights are to the gram, and equal ones
share a place, as in 1, 2, 2, 4. If you have no unsplit fruit, you're listed as unplaced.

To see what your orders will do while you can still change them, ask for `plant/preview?days=3`. It
shows the pages that your diary will get if you change nothing, starting with today's, so you can tell
whether you've eased enough to save a strained fruit. It's only a look, so try some orders and ask again.
It reaches as far as the forecast, which is three days, since the weather after that is a secret.

## If you can't come every day

Standing orders say once how your plant is to be looked after. Leave Ann's set from the example as you
sow, and you can stay away until the show. In 20,000 simulated seasons it never lost the fruit, which taped
at 395 to 428 cm.

Each morning your sheet for the day is carried out first, and then these, in this order, before the
plant grows. All five are optional.

| Standing order | What it does |
|-|-|
| `keep` | Lists one or more different joints where flowers come. On each piece of the vine with a flower or an unsplit fruit at one of them, it removes the other flowers and unsplit fruit, however large. |
| `pinch` | Pinches each tip at the edge of the plot. |
| `bury` | Buries each joint of the main vine that can be buried. |
| `ease` | While any unsplit fruit has at least this `strain` (1 to 99), gives at most these `litres` (0 to 100) and at least this `percent` of shade (0 to 80). It needs all three. |
| `soil_percent` | In place of your daily watering, gives the fewest litres that leave the soil this wet (0 to 100), or 100 if no amount would. The limit from `ease` still holds. |

A `water` or `shade` order on a sheet decides that for its day. Your own two settings stay as the
plant's `care`, and are used whenever no standing order applies. A diary page's `care` is what it really
got. The diary has a `standing_order` event for each job, and `eased` if easing changed the day's water or
shade. A mild `ease` can speed a fruit up, just as easing by hand can. A preview follows your standing
orders too, so look at one after you change `ease`, or to see which fruit `keep` will take off.

## When the server has trouble

A day that falls due while the server is down, paused or unable to save is put off, so that you can read
your diary and leave orders. It ends no sooner than half a day's length after the trouble is over, or an
hour if that's less, and `day_ends_at` says when. No day at all ends that soon after a restart. A day never
lasts less than half its length, so the season then catches up at double speed, and the show can be later
than it was announced.

A machine that sleeps, or a clock that's set forward, counts as a pause. A day that couldn't be worked out,
as for lack of memory, counts as one that couldn't be saved. These are the limits:
- A delay of up to two seconds may be ignored.
- So may a pause or a failure to save that's over before the day falls due. A day that has been put off
  falls due at its new time.
- A server that's merely busy still ends its days. If working out and saving one takes over two seconds,
  that may have been a pause or a disk that hung. So other days that fell due meanwhile are put off, but
  each only once for that reason. The day that was being saved isn't taken back.
- A server that's running, but that you can't reach, has no trouble that it knows of.

## Routes

| Route | Who | What |
|-|-|-|
| `POST /join`, `POST /login` | anyone | Take `name` and `password`, and return a bearer `token` |
| `POST /logout`, `DELETE /me` | a member | Deleting needs `password` once the session is ten minutes old |
| `POST /seasons` | the steward | Takes `name`, and optionally `starts_at` and `day_seconds` |
| `GET /seasons`, `GET /seasons/:id` | anyone | `today`, when it ends, and a three-day forecast. The list pages by `from` and `limit` |
| `GET /seasons/:id/weather` | anyone | Every day so far, and the forecast |
| `GET /seasons/:id/tapes` | anyone | Each grower's largest tape measurement |
| `GET /seasons/:id/results` | anyone | Places and weights in grams, once the show has been held |
| `POST /seasons/:id/plant` | a member | Takes the plant's `name`, and sows it |
| `GET /seasons/:id/plant`, `…/plant/sketch` | its grower | The plant as it stands, in JSON or drawn in text |
| `PUT /seasons/:id/plant/orders/:day` | its grower | Replaces all of that day's `orders`, for today or any later day. An empty list withdraws them |
| `GET /seasons/:id/plant/orders` | its grower | The orders that are waiting |
| `PUT /seasons/:id/plant/standing` | its grower | Replaces the standing orders, until the show. `{}` withdraws them |
| `GET /seasons/:id/plant/standing` | its grower | The standing orders, or `{}`, even after the show |
| `GET /seasons/:id/plant/diary?from=1` | its grower | A page a day: weather, sugar accounts, tapes, strain and events |
| `GET /seasons/:id/plant/preview?days=1` | its grower | The diary's next pages if nothing is changed, until the show. `days` is from 1 to 7, but there's no page after the forecast's three days, or after day 120 |
| `GET /healthz` | anyone | Whether the server is ready |

A refusal looks like `{"error":"day_over","message":"That day has already ended."}`. One for a bad
value also has its `field`, such as `keep[0]`. The days come before the readers, so when many call at
once, they wait their turn or get 503.

## For the operator

| Setting | What it does |
|-|-|
| `HOST`, `PORT` | The server listens there, or else on 127.0.0.1:8080. |
| `DATA` | It keeps its data in this folder, or else in data/. |
| `STEWARD_NAME`, `STEWARD_PASSWORD` | It adds this steward as it starts. Each name works only once. |
| `STET_MEMORY` | This limits its memory, as in `256M`, which is enough for the largest season. |
| `BACKUP_SENT` | This may name a folder where your backups leave a receipt. It then warns if they stop. |

**The steward.** The only steward may delete their account. Nobody can then open a season until you name
another, under a new name.

**Memory and disk.** A running season's plants are in memory, which takes 10 to 15 MB for 1,000 growers.
They move to the disk a few seconds after the show. No season is ever removed, so each one leaves this behind:
- Its calendar and weather stay in memory, and take under 10 KB. The store's index of its files grows too,
  up to about a sixth of the memory. Accounts also stay in memory.
- Its plants, diaries, standing orders and results stay on disk. That's about 25 MB for 1,000 growers who
  leave it all to standing orders, and 300 MB for the largest season.

**Crowds.** The server keeps 3 connections open for each MB of its memory, and closes idle or slow ones beyond
that. Once large replies that haven't been taken fill a 32nd of its memory, the next gets 503. Thousands of
connections can still slow a season, by keeping the cores busy. No day can end while the disk is full or
memory is short.

**Upgrades.** Back up the data first, since an older build may refuse what a newer one has saved. If an earlier
build left finished seasons in memory, they're moved to the disk as the server starts. That needs a little
room, so if they fill over three quarters of `STET_MEMORY`, raise it for that one start.

## What's proved

These are proved for any plant, orders, standing orders and weather. The numbers are those of the rules in
NOTES.md, and the next section has all of the gaps.

1. **Sugar.** Each day, what the saved page says was spent, plus what the plant has left, is exactly what it
   made plus what it had stored. No store goes below zero, and all growth is paid for. The sugar on offer
   is shared out until no joint wants more.
2. **Cuts.** An order to cut a stem that has grown does cut it, and no cut heals. No piece of a vine spans
   a cut or grows into one, and each piece's sugar balances by itself. A piece that no order or standing
   order touches grows as it would alone, given the same water and shade. One with no roots makes no
   sugar, and fares the same in any soil.
3. **Warnings.** A fruit splits only if the last saved page warned of it, at its joint, and one with no
   warning can't split on either of its next two days. The next day is set to end at least half a day's
   length after that page, and is never brought forward. A grower is sent every page from the day
   that they ask for.
4. **Secrets.** Only the show weighs a fruit, once the season is over. Until then, no reply or refusal under
   `/seasons/:id` gives away a seed's heft (how heavy or light its fruit go) or the weather after the
   forecast. The list of seasons says no more than those do.
5. **The show.** Each grower in the season, and nobody else, is placed with their own heaviest unsplit fruit,
   weighed by their seed's heft and rounded down once, to the gram. More grams always mean a better place,
   and equal weights share one. The results list every grower with their place and weight, best first, or
   as unplaced. They're refused until the show, and change only when a grower leaves.
6. **Days.** A season goes a day at a time, never early, and keeps its calendar and weather. As a day ends,
   every plant gets one page, with that day's weather, and it changes at no other time, even when it's moved
   to the disk. Orders for any day that hasn't ended are accepted, are saved and listed as they were sent,
   and are each answered in turn on that day's page. Growing, weighing and placing can't overflow or panic.
7. **Privacy.** Only its grower can sow a plant, give it orders or change its standing orders. Nobody can
   give an order for a day that has ended, or rewrite a diary. The diary, preview, orders and standing orders
   that a grower is sent are their own.
8. **Kept fruit.** Standing orders leave the fruit and flowers at kept joints alone, and all of them if there's
   no `keep`. A piece that had a flower or an unsplit fruit after the sheet still has one, though it may be
   only a flower.
9. **By hand.** Standing orders grow the same plant as the same jobs, water and shade ordered by hand, and only
   the diary's events differ. Each day uses the plant's own, which can be changed until the show. They never
   change the grower's own settings, or overrule a sheet's water or shade.
10. **Previews.** Until the show, a preview has the days that were asked for, from today, but three at most and
    none after day 120. As a day ends, the diary gets just the page that was previewed, and the later ones
    stay as they were shown. Between days, only the grower can change what their preview shows.
11. **Time to act.** No day ends until the server has been up for half a day's length, or an hour if that's
    less. A day that fell due in a pause or a failure to save that the server noticed is put off for as long
    after that. When the server tries a day that's due, it ends if no restart or trouble is that recent.

The compiler also checks that only the daily job ends a day, that a preview saves nothing, and that a route
which only reads does so through src/reading.stet. The rules in src/state_rules.stet are checked again at
every change to the stored data, which is refused if one fails.

## What isn't proved

**The proofs leave these things out.**
- They take the store's word for what its tables do, and leave out its checks on itself and its files.
- They assume sound data (`State.is_valid`). A new server's is sound, and every route and job keeps it so, but
  data that's read back from the disk is only partly checked.
- They're mostly about what's saved. A page that's sent is proved to have the saved page's day, warnings and
  splits, but not its other figures or its wording. Nor are the forecast, the plant's own view or the public
  tapes proved right.
- It isn't proved that the server gets as far as ending a day, or that nobody can hold a season up. Looking up
  the season, and finding and saving the show's rows, aren't proved never to panic, though each plant is proved
  to have its heft, and no result yet.
- The proof of the secrets leaves out the reply to opening a season, the list's order, how long a reply takes,
  and growth.
- Some hints remain. A grower with one fruit can work out all of its weight but the heft from their diary.
  The weather is drawn a day at a time from the system's randomness, but comes in spells of up to a week, so
  the forecast hints at the days just after it.

**These things are only tested.**

| Subject | It's only tested that |
|-|-|
| Every rule | The server signs callers in, reads their requests, acts for the right caller and writes JSON correctly. |
| 1. Sugar | A page's `stored_mg` is what's left, each joint is fed its share, and a plant grows at all. Sugar favours the near and the hungry, and turns into size as it should. |
| 3. Warnings | A split has two days of warnings in the diary. |
| 4. Secrets | Neither secret affects growth, which is given only the day's weather and orders. Each heft is drawn at random, up to 5% either way. |
| 5. The show | The saved places run 1, 2, 2, 4. |
| 6. Days | Each order but a cut does what it says. No day, accepted order or standing order is lost in a crash, a power cut or a race with the day's end. Readers take turns, finished plants do get moved, and that leaves enough memory and time for the days. |
| 7. Privacy | Growers can't see each other's plants, or tell what orders or standing orders they have left. A grower's standing orders go with their account. |
| 9. By hand | Standing orders choose the right jobs, order, water and shade. The search for the fewest litres is proved by itself. |
| 11. Time to act | The server notes the right time as it starts, notices trouble and its end, and still ends its days when it's busy. |
| This page's advice | Good care wins, and the example's standing orders bring a fruit to the show. No water and 80% shade usually slow a strained fruit, and easing speeds one up only as described. From the first warning on, they saved the fruit in each season that was tried, but that's no promise. |

## Running the checks

`stet prove --thorough` checks the proofs, and `stet test --thorough --scripts` runs the tests. Most of those use
a simulated network, disk and clock, and the scripts in test/ run the real server. The scripts in slow/ take
minutes each, so you run them by hand:

| Command | What it tests |
|-|-|
| `slow/full_season.py tmp/main` | The largest season keeps to a day a second in 256 MB. Its 1,000 growers each have standing orders and 320 orders every day, and take turns to ask for previews. |
| `slow/many_readers.py tmp/main` | Its days go on while up to 400 connections read it, or 60 never take their replies. |
| `slow/many_seasons.py tmp/main` | Twenty seasons of 1,000 growers, four at a time, reach their shows in 256 MB. |
| `slow/upgrade.py EARLIER_BUILD tmp/main` | An earlier build's data opens, and its finished season reads the same. |
