# The Giant Pumpkin Season

An idle growing contest, served as JSON over HTTP. Each grower raises one pumpkin plant for 120
days, under the same invented weather as everyone else. You leave orders, the plant lives a day at a
time, and your diary says how it went. On show day the heaviest unsplit fruit wins.

## Running it

    stet build
    STEWARD_NAME=steward STEWARD_PASSWORD='choose a password' tmp/main

It listens on `HOST` and `PORT` (127.0.0.1:8080), and keeps its data in `DATA` (data/). Back that up
before you upgrade, since an older build may refuse what a newer one has saved.
The steward opens a season. A day lasts a real day unless `day_seconds` says otherwise, so this one
takes ten minutes:

    url=127.0.0.1:8080
    field() { python3 -c "import json, sys; print(json.load(sys.stdin)['$1'])"; }
    steward=$(curl -s $url/login --json '{"name":"steward","password":"choose a password"}' | field token)
    id=$(curl -s $url/seasons --oauth2-bearer $steward --json '{"name":"Trial","day_seconds":5}' | field id)

Then anyone can join, sow a seed and leave orders:

    ann=$(curl -s $url/join --json '{"name":"ann","password":"a long password"}' | field token)
    plant=$url/seasons/$id/plant
    curl $plant --oauth2-bearer $ann --json '{"name":"Goliath"}'
    curl -X PUT $plant/orders/20 --oauth2-bearer $ann \
      --json '{"orders":[{"do":"water","litres":50},{"do":"bury","at":"m2"}]}'
    curl "$plant/preview?days=3" --oauth2-bearer $ann
    curl $plant/diary --oauth2-bearer $ann
    curl $plant/sketch --oauth2-bearer $ann

A running season's plants are in memory, which takes 10 to 15 MB for 1,000 growers. They move to the disk a
few seconds after the show, where all else about its growers already is. No season is ever removed, so
this is what still grows with each:
- In memory, its calendar and weather, which take under 10 KB, and the store's index of its files, which
  it keeps to about a sixth of the memory. Accounts stay in memory too.
- On disk, its plants, diaries, standing orders and results. That's about 25 MB for 1,000 growers who
  leave it all to standing orders, and 300 MB for the largest season.

The seasons that an earlier build finished are moved as the server starts. That needs a little room, so if
they fill over three quarters of `STET_MEMORY`, raise it for that one start.

The server keeps 3 connections open for each MB of its memory, and closes idle or slow ones beyond that.
Once large replies that haven't been taken fill a 32nd of its memory, the next gets 503.

The only steward may delete their account. Nobody can then open a season until you name another, under a
new name.

## How to grow a giant

The main vine runs from the crown, `m0`, to `m15`. Each joint after the crown has a side vine, such
as `m7s1` to `m7s4`, and every joint has a leaf. Flowers come at `m6`, `m9`, `m12` and `m15`, and at
`s3` on the even side vines. The sketch shows how far yours has got:

              s1   s2   s3   s4
    m0   #
         |
    m1   o----o----o- / o----o>
         |
    m2   #----o----o----@----o>

    o leaf   # rooted   * flower   @ fruit   x split   > growing tip   / cut

Each day a leaf makes sugar from light, warmth and water, and pays its own upkeep. The rest goes to
the roots, tips and fruit, and most to those that are near and hungry. What nobody wants is stored.

A day's orders are carried out in the order given, before that day's growth. You can change them until
the day ends. One that can't be done is skipped, and the diary says why.

| Order | What it does |
|-|-|
| `{"do":"water","litres":50}` | Sets the daily watering, from 0 to 100 (30 at first). Roots work best with the soil from 65% to 90%, but the wetter it is, the faster a fruit swells. |
| `{"do":"shade","percent":40}` | Sets the shade, from 0 to 80 (0 at first). It costs light, but cools the plant, saves water and keeps the fruit's skin supple. |
| `{"do":"pinch","at":"m7s4"}` | Stops a tip. One that has reached the edge of the plot (`s4` or `m15`) wastes sugar until you do. |
| `{"do":"bury","at":"m7"}` | Roots a joint that has no fruit. That costs sugar, but the crown alone can't water a full vine. |
| `{"do":"remove","at":"m6"}` | Takes off a fruit or a flower, which leaves more for the others. |
| `{"do":"cut","at":"m7s1"}` | Cuts the stem that leads into a joint. What's beyond lives on its own roots and leaves, if it can. |

A fruit that swells faster than its skin can stretch builds up strain, by at most 20 a day. From 50
the diary warns you each day, and at 100 it splits. No water and 80% shade usually slow it, but
easing can speed it up, so check the preview:
- Less water speeds a fruit up when it drains a waterlogged plot, since roots struggle while the soil
  is over 90%, and recover as soon as it isn't.
- More shade can speed it up on a day over 27 degrees, by cooling the plant, or when the leaves are
  short of water, since they then drink less. It also keeps the soil wetter, which swells a fruit.

Left alone, a plant gives about 100 kg. With one fruit, a buried main vine and an eye on the strain, it
can pass 1,000 kg, which tapes at about 420 cm. The tape is only a guide: each seed secretly goes up
to 5% heavy or light.

At the show, your heaviest unsplit fruit is entered for you. Weights are to the gram, and equal ones
share a place, as in 1, 2, 2, 4. If you have no unsplit fruit, you're listed as unplaced.

To see what your orders will do while you can still change them, ask for `plant/preview?days=3`. It
shows the pages that your diary will get if you change nothing, starting with today's, so you can tell
whether you've eased enough to save a strained fruit. It's only a look, so try some orders and ask again.
It reaches as far as the forecast, which is three days, since the weather after that is a secret.

## If you can't come every day

Say once how your plant is to be looked after. Leave this set as you sow, and you can stay away until
the show. In 20,000 simulated seasons it never lost the fruit, which taped at 395 to 428 cm.

    curl -X PUT $plant/standing --oauth2-bearer $ann --json \
      '{"keep":["m9"],"pinch":true,"bury":true,"soil_percent":75,
        "ease":{"strain":50,"litres":0,"percent":80}}'

Each morning your sheet for the day is carried out first, and then these, in this order, before the
plant grows. All five are optional.

| Standing order | What it does |
|-|-|
| `keep` | Lists one or more different joints where flowers come. On each piece of the vine with a flower or an unsplit fruit at one of them, it removes the other flowers and unsplit fruit, however large. |
| `pinch` | Pinches each tip at the edge of the plot. |
| `bury` | Buries each joint of the main vine that can be buried. |
| `ease` | While any unsplit fruit has at least this `strain` (1 to 99), gives at most these `litres` (0 to 100) and at least this `percent` of shade (0 to 80). It needs all three. |
| `soil_percent` | In place of your daily watering, gives the fewest litres that leave the soil this wet (0 to 100), or 100 if no amount would. The limit from `ease` still holds. |

A `water` or `shade` order on a sheet decides that for its day. Your own two settings stay as the
plant's `care`, and are used whenever no standing order applies. A diary page's `care` is what it really got. The diary has a `standing_order` event
for each job, and `eased` if easing changed the day's water or shade. A mild `ease` can speed a fruit up,
just as easing by hand can. A preview follows your standing orders too, so look at one after you change
`ease`, or to see which fruit `keep` will take off.

## When the server has trouble

A day that falls due while the server is down, paused or unable to save is put off, so that you can read
your diary and leave orders. It ends no sooner than half a day's length after the trouble is over, or an
hour if that's less, and `day_ends_at` says when. No day at all ends that soon after a restart. A machine
that sleeps, or a clock that's set forward, counts as a pause. A day that couldn't be worked out, as for
lack of memory, counts as one that couldn't be saved.

A day never lasts less than half its length, so the season then catches up at double speed, and the show
can be later than it was announced. There are limits:
- A delay of up to two seconds may be ignored.
- So may a pause or a failure to save that's over before the day falls due. A day that has been put off falls due at its new time.
- A server that's merely busy still ends its days. If working out and saving one takes over two seconds,
  that may have been a pause or a disk that hung. So other days that fell due meanwhile are put off, but
  each only once for that reason. The day that was being saved isn't taken back.
- A server that's running, but that you can't reach, has no trouble that it knows of.

## Routes

| Route | Who | What |
|-|-|-|
| `POST /join`, `POST /login` | anyone | Take `name` and `password`, and return a bearer `token` |
| `POST /logout`, `DELETE /me` | a member | Deleting needs `password` once the session is ten minutes old |
| `POST /seasons` | the steward | Takes `name`, and optionally `starts_at` and `day_seconds` |
| `GET /seasons`, `GET /seasons/:id` | anyone | `today`, when it ends, and a three-day forecast. The list pages by `from` and `limit` |
| `GET /seasons/:id/weather` | anyone | Every day so far, and the forecast |
| `GET /seasons/:id/tapes` | anyone | Each grower's largest tape measurement |
| `GET /seasons/:id/results` | anyone | Places and weights in grams, once the show has been held |
| `POST /seasons/:id/plant` | a member | Takes the plant's `name`, and sows it |
| `GET /seasons/:id/plant`, `…/plant/sketch` | its grower | The plant as it stands, in JSON or drawn in text |
| `PUT /seasons/:id/plant/orders/:day` | its grower | Replaces all of that day's `orders`, for today or any later day. An empty list withdraws them |
| `GET /seasons/:id/plant/orders` | its grower | The orders that are waiting |
| `PUT /seasons/:id/plant/standing` | its grower | Replaces the standing orders, until the show. `{}` withdraws them |
| `GET /seasons/:id/plant/standing` | its grower | The standing orders, or `{}` |
| `GET /seasons/:id/plant/diary?from=1` | its grower | A page a day: weather, sugar accounts, tapes, strain and events |
| `GET /seasons/:id/plant/preview?days=1` | its grower | The diary's next pages if nothing is changed, until the show. `days` is from 1 to 7, but there's no page after the forecast's three days, or after day 120 |
| `GET /healthz` | anyone | Whether the server is ready |

A refusal looks like `{"error":"day_over","message":"That day has already ended."}`. One for a bad
value also has its `field`, such as `keep[0]`. The days come before the readers, so when many call at
once, they wait their turn or get 503.

## What's proved, and what isn't

The numbers are those of the rules in NOTES.md. These gaps are common to them all:
- Signing in, reading a request, acting for the right caller and writing JSON are only tested.
- The proofs are mostly about what's saved. A page that's sent is proved to have the saved page's day,
  warnings and splits. Its other figures and its wording aren't proved right, and nor are those in the
  forecast, the plant's own view or the public tapes.
- The proofs take the store's word for what its tables do.

**Proved,** for any plant, orders, standing orders and weather:
1. *Sugar.* Each day, the sugar that the saved page says was spent, plus what the plant has left, is
   exactly what it made plus what it had stored. No store goes below zero, and all new roots, joints and
   fruit are paid for. All the sugar on offer is shared out, until no joint wants more.
   - It's only tested that the page's `stored_mg` is what's left, that each joint is fed its share, and
     that a plant grows at all.
2. *Cuts.* An order to cut a stem that has grown does cut it, and no cut heals. No piece of a vine has
   joints on both sides of a cut, no tip grows into one, and the sugar accounts balance in each piece
   by itself. A piece that no order or standing order touches grows just as it would alone, given the
   same watering and shade. One with no roots makes no sugar, and fares the same in wet soil as in dry.
3. *Warnings.* A fruit splits only if the last page of the saved diary warned of it, at its joint.
   The next day is set to end at least half a day's length after that page, and is never brought
   forward. No day ends until the server has been up for half a day's length, or an hour if that's
   less. A grower is sent every page from the day that they ask for.
   - That the server notes the right time as it starts is only tested.
4. *Secrets.* Only the code that holds the show can weigh a fruit, and it runs only once the season
   is over. Until then, no reply or refusal under `/seasons/:id` gives away a seed's heft (how heavy or
   light its fruit go) or the weather after the forecast (src/secrets.stet). The list of seasons says no
   more of each than `GET /seasons/:id` does.
   - The proof leaves out the reply to opening a season, the list's order and how long a reply takes.
     It leaves out growth too, but a growing plant is given only that day's weather and its orders, and
     tests check that neither secret affects it.
   - The heft is all that hides a weight: a grower with one fruit can work out the rest from their
     diary. That each heft is drawn at random, up to 5% either way, is only tested.
   - The weather is drawn a day at a time from the system's randomness. It comes in spells of up to a
     week, so the forecast does hint at the days just after it.
5. *The show.* As the last day ends, each grower in the season, and nobody else, is placed with the
   heaviest unsplit fruit on their own vine, weighed by its own seed's heft and rounded down once, to
   the gram. More grams always mean a better place, and equal weights share one. The results list
   every grower with their own place and weight, or as unplaced, best first. They're refused until the
   show, and change only when a grower leaves. That the saved places run 1, 2, 2, 4 is only tested.
6. *Days.* When a day ends, every plant in the season gets one page, with the season's weather for that
   day, and a plant changes at no other time. A season goes a day at a time, never early, and keeps its
   calendar and its weather. Growing the plants, weighing them and placing them can't overflow or panic,
   apart from the store's checks on itself and its files.
   - That assumes sound data (`State.is_valid`). A new server's is sound, and every route and job keeps
     it so, but data that's read back from the disk is only partly checked.
   - Looking up the season, and finding and saving the show's rows, aren't proved never to panic. It
     is proved that each plant has its heft, and no result yet.
   - Orders are accepted for any day that hasn't ended, are saved and listed as they were sent, and
     each is answered in turn on that day's page. What each does, but for a cut, is only tested.
   - It isn't proved that a day does end, or that nobody can hold a season up. No day can end while the
     disk is full or memory is short.
   - The compiler checks that a route which only reads does so through src/reading.stet, and it's proved
     that moving a finished season's plants to the disk loses none and changes none. That readers take
     turns, that the plants do get moved, and that this leaves enough memory and time for the days are
     only tested.
7. *Privacy.* No route or job lets anyone but its grower sow a plant, give it orders or change its
   standing orders, takes an order for a day that has ended, or rewrites a diary. The diary, the
   preview, the orders and the standing orders that a grower is sent are their own.
8. *Kept fruit.* Standing orders leave each fruit and flower at a kept joint as it was, and all of them
   if there's no `keep`. Each piece that had a flower or an unsplit fruit after the sheet still has one
   after them, though it may be only a flower.
9. *By hand.* Standing orders grow the same plant as ordering the same jobs, water and shade by hand,
   and only the diary's events differ (src/by_hand.stet). Each day uses the plant's own standing orders,
   which can be changed until the show. They never change the grower's own settings, or overrule a
   sheet's water or shade.
   - Which jobs they choose, in what order, and what water and shade they give are only tested. The
     search for the fewest litres is proved by itself.
10. *Previews.* Until the show, a grower is sent a page for each day that they ask for, starting with
    today, but three at most and none after day 120. As a day ends, the diary gets just the page that was
    previewed for it, and the later ones stay as they were shown. Between days, only the grower can
    change what their preview shows (src/foresight.stet).
    - That rests on only the daily job ending a day, which the compiler checks. It also checks that the
      preview's route saves nothing.
11. *Time to act.* Once the server has noticed a pause or a failure to save, a day that fell due meanwhile
    is put off for half a day's length from then, or an hour if that's less. A day that's due ends if no
    restart or trouble is that recent.
    - Noticing the trouble and its end is only tested, in simulation and by test/trouble.py. So is that a
      busy server still ends its days.

The rules in src/state_rules.stet are proved, and are also checked at every change to the stored data,
which is refused if one fails.

**Only tested:**
- That sugar favours the near and the hungry, how sugar turns into size, and that good care wins.
- That a split has two days of warnings in the diary. It's proved that a fruit with no warning can't
  split on either of its next two days of growth.
- That no water and 80% shade usually slow a strained fruit, and when easing speeds one up. From the first
  warning on, they saved the fruit in each season that was tried, but that's no promise.
- That the standing orders shown above bring a fruit to the show, and that a grower's go with their account.
- That growers can't see each other's plants, or tell what orders or standing orders they have left.
- That no day, accepted order or standing order is lost in a crash, a power cut or a race with the day's end.
- The largest season, with 1,000 growers, who each have standing orders and 320 orders every day, and
  take turns to ask for previews, at a day a second, by `slow/full_season.py tmp/main`. It keeps to time
  in 256 MB.
- That its days go on while up to 400 connections read it, or 60 ask and never take their replies, by
  `slow/many_readers.py tmp/main`. Thousands of connections can still slow it, by keeping the cores busy.
- That 20 seasons of 1,000 growers, four at a time, reach their shows in 256 MB, by
  `slow/many_seasons.py tmp/main`, and that an earlier build's data opens, by `slow/upgrade.py`.
