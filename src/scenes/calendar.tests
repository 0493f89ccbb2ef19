// Opening a season, and following its days and weather.
import json
import time
import server/scenarios { anonymous, day, wait }
import ../luck { ChosenLuck, Luck }
import ../main { with_server }
import ./steps { log_in, open_season, sign_up, today }

with Luck = ChosenLuck {}

test "only a steward opens a season, whose show is 120 days after its start" with scenarios {
  with_server(() => {
    body = `{"name":"Winter","starts_at":"2027-12-01T00:00:00Z"}`
    expect anonymous().post("/seasons", body).status() == 401
    expect sign_up("ann").post("/seasons", body).status() == 403
    expect log_in("steward").post("/seasons", body).text_at("show_at").starts_with("2028-03-30T00:")
  })
}

test "a season needs a name, a day's length and a start that make sense" with scenarios {
  with_server(() => {
    steward = log_in("steward")
    for body in [
      `{"name":" "}`,
      `{"name":"a\u001b[2J"}`,
      `{"name":"Winter","day_seconds":0}`,
      `{"name":"Winter","starts_at":"2027-02-28T00:00:00Z"}`,
      `{"name":"Winter","starts_at":"9999-12-31T00:00:00Z"}`,
    ] {
      expect steward.post("/seasons", body).status() == 400
    }
  })
}

fn starting_at(start_at: Str) -> Text {
  json.object().put("name", "Winter").put("starts_at", start_at).finish()
}

test "a season's day lasts a week at most" with scenarios {
  with_server(() => {
    steward = log_in("steward")
    expect steward.post("/seasons", `{"name":"Winter","day_seconds":604800}`).status() == 201
    too_long = steward.post("/seasons", `{"name":"Winter","day_seconds":604801}`)
    expect too_long.status() == 400 and too_long.text_at("field") == "day_seconds"
  })
}

test "a start that's out of range is refused by its field, and opens no season" with scenarios {
  with_server(() => {
    steward = log_in("steward")
    for start_at in ["2020-01-01T00:00:00Z", time.format(Clock.now() + day * 367)] {
      reply = steward.post("/seasons", starting_at(start_at))
      expect reply.status() == 400 and reply.text_at("error") == "bad_start"
      expect reply.text_at("field") == "starts_at"
      expect reply.text_at("message") == "starts_at: A season has to start within the coming year."
    }

    expect anonymous().get("/seasons").json_at("seasons") == "[]"
    expect steward.post("/seasons", starting_at(time.format(Clock.now() + day * 365))).status()
      == 201
  })
}

test "anyone can follow a season's days and weather" with scenarios {
  with_server(() => {
    season = open_season()
    expect today(season) == 1
    wait(130s)
    expect anonymous().get("/seasons").int_at("seasons.0.today") == 3
    expect anonymous().get(season).int_at("forecast.0.day") == 3
    expect anonymous().get("{season}/weather").int_at("days.size") == 5
    expect anonymous().get("/seasons/nonesuch").status() == 404
  })
}

test "seasons are listed newest first, a page at a time, each as it was when it was opened"
    with scenarios {
  with_server(() => {
    steward = log_in("steward")
    opened = List.filled_by(3, _ => steward.post("/seasons", `{"name":"Winter"}`).body)
    first = anonymous().get("/seasons?limit=2")
    expect first.json_at("seasons") == "[{opened[2]},{opened[1]}]"
    expect anonymous().get("/seasons?limit=2&from={first.text_at("next")}").body
      == "\{\"seasons\":[{opened[0]}]}"
  })
}

test "a page of the list has from 1 to 200 seasons" with scenarios {
  with_server(() => {
    for limit in [0, 201] {
      reply = anonymous().get("/seasons?limit={limit}")
      expect reply.status() == 400 and reply.text_at("field") == "limit"
    }

    expect anonymous().get("/seasons?limit=200").status() == 200
  })
}
