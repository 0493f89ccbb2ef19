// The steps that more than one file of scenes takes. `season` is always the season's path.
import json
import time
import server/scenarios { TestClient, anonymous, as_user, kill, start, wait }
import ../luck { Luck }
import ../samples { example }

// Accounts

pub fn sign_up(name: Str) -> TestClient {
  as_user(name).with_login(anonymous().post("/join", "name={name}&password={name}+password", :form))
}

pub fn log_in(name: Str) -> TestClient {
  as_user(name)
    .with_login(anonymous().post("/login", "name={name}&password={name}+password", :form))
}

// Seasons and their days

// Returns the path of a new season whose days last a minute.
pub fn open_season() -> Text { open_with_weather(1, `{"name":"Winter","day_seconds":60}`) }

// The seed only counts under `with_luck`.
pub fn open_with_weather(seed: Int, body: Str) -> Text {
  steward = log_in("steward")
  Luck.choose_weather(seed)
  "/seasons/{steward.post("/seasons", body).text_at("id")}"
}

pub fn today(season: Str) -> Int { anonymous().get(season).int_at("today") }

pub fn day_ends_at(season: Str) -> Moment {
  time.parse(anonymous().get(season).text_at("day_ends_at")) else panic("that's a time")
}

// One long wait would move the clock in jumps, which the season would take for outages.
pub fn wait_days(days: Size) {
  for _ in 0..days { wait(1m) }
}

// Plants and orders

pub fn sow(name: Str, season: Str) -> TestClient {
  grower = sign_up(name)
  expect grower.post("{season}/plant", "\{\"name\":\"{name}'s giant\"}").status() == 201
  grower
}

// `orders` is the JSON of each, with commas between.
pub fn order(grower: TestClient, season: Str, on: Int, orders: Str) -> scenarios.Reply {
  grower.put("{season}/plant/orders/{on}", "\{\"orders\":[{orders}]}")
}

pub const water_60 = `{"do":"water","litres":60}`

pub fn job_at(job: Str, at: Str) -> Text { "\{\"do\":\"{job}\",\"at\":\"{at}\"}" }

pub fn stand(grower: TestClient, season: Str, orders: Str) -> scenarios.Reply {
  grower.put("{season}/plant/standing", orders)
}

pub fn standing_of(grower: TestClient, season: Str) -> Text {
  grower.get("{season}/plant/standing").body
}

const flowers: [Str] = [
  "m2s3", "m4s3", "m6", "m6s3", "m8s3", "m9", "m10s3", "m12", "m12s3", "m14s3", "m15",
]

pub fn remove_all_but(kept: [Str]) -> List<Text> {
  flowers.filter(at => not kept.has(at)).map(at => job_at("remove", at))
}

// On each of these days, waters hard, buries the main vine, and removes the fruit that isn't
// `kept`.
pub fn force_fruit(grower: TestClient, season: Str, kept: [Str], days: [Int]) {
  var orders: List<Text> = [`{"do":"water","litres":70}`]
  orders.append(remove_all_but(kept))
  for main in 1..=15 { orders.push(job_at("bury", "m{main}")) }
  for on in days {
    expect order(grower, season, on, orders.join(",")).status() == 200
  }
}

// What growers are told

pub fn preview(grower: TestClient, season: Str, days: Int) -> scenarios.Reply {
  grower.get("{season}/plant/preview?days={days}")
}

// One whole number from each page of a diary or a preview.
pub fn on_each_page(reply: scenarios.Reply, field: Str) -> List<Int> {
  List.filled_by(reply.int_at("pages.size"), at => reply.int_at("pages.{at}.{field}"))
}

// The warnings and splits in a diary as it's sent, each as its day, its kind and its joint.
pub fn strain_news(grower: TestClient, season: Str) -> List<(Int, Text, Text)> {
  var news = List<(Int, Text, Text)>()
  diary = json.parse(grower.get("{season}/plant/diary").body)
  for page in diary.at("pages").items() {
    for event in page.at("events").items() {
      kind = event.at("kind").text()
      if kind != "strain_warning" and kind != "split" { continue }
      at = event.at("at").text()
      words = if kind == "split" { "The fruit at {at} has split" } else { "straining at {at}," }
      expect event.at("text").text().contains(words)
      news.push((page.at("day").int(), kind, at))
    }
  }

  news
}

pub data Placed is json.Json {
  place: Int,
  grower: Text,
  plant: Text,
  at: Text,
  tape_cm: Int,
  grams: Int,
}

pub data Unplaced is json.Json { grower: Text, plant: Text }
pub data Results is json.Json { placings: List<Placed>, unplaced: List<Unplaced> }

pub fn results_of(season: Str) -> Results {
  json.decode_strict<Results>(anonymous().get("{season}/results").body)
}

// All that these people are told by reading about a season or trying to change it, but for its id.
pub fn all_told(people: [TestClient], season: Str) -> List<Text> {
  var told = List<Text>()
  for person in people {
    var replies: List<scenarios.Reply> = [person.post("{season}/plant", `{"name":"Goliath"}`)]
    for on in [1, 120] {
      replies.push(order(person, season, on, job_at("bury", "m1")))
    }

    replies.push(stand(person, season, example))
    replies.push(preview(person, season, 7))
    for (method, path) in scenarios.served_routes() {
      if method == "GET" and path.strip_prefix("/seasons/:id") is some(rest) {
        replies.push(person.get("{season}{rest}"))
      }
    }

    for reply in replies { told.push("{reply.status()} {reply.body}") }
    for listed in json.parse(person.get("/seasons").body).at("seasons").items() {
      if season.ends_with(listed.at("id").text()) { told.push(listed.json().text()) }
    }
  }

  told.map(text => text.replace(season.trim_prefix("/seasons/"), ""))
}

// Trouble

// Each of these keeps a grower from leaving orders. A machine that sleeps finds its clock ahead,
// and a disk with no room still takes the changes that fit in the store's reserve.
pub type Trouble = down | paused | asleep | full_disk | no_room

pub fn suffer(trouble: Trouble, length: Duration) {
  during(trouble, length, () => {})
}

pub fn restart() { suffer(:down, 0s) }

// Takes these steps as the trouble begins, and returns once it's over.
pub fn during(trouble: Trouble, length: Duration, steps: fn()) {
  match trouble {
    :down => kill()
    :paused => scenarios.main_host().pause(length)
    :asleep => scenarios.move_clock(length)
    :full_disk => scenarios.set_disk_fault(:full)
    :no_room => scenarios.main_host().edit_disk(disk => disk.free_bytes = 0)
  }

  steps()
  if trouble is not :asleep { wait(length) }
  match trouble {
    :down => start([])
    :paused | :asleep => {}
    :full_disk => scenarios.set_disk_fault(:ok)
    :no_room => scenarios.main_host().edit_disk(disk => disk.free_bytes = 1_000_000_000)
  }
}
