// A short check of the built server, on real sockets, files and time. slow/full_season.py plays the
// largest season.
import exec
import json { Json }
import settings
import tasks
import web

data Joined is Json { token: Text }
data Opened is Json { id: Text }
data Order is Json { do: Text, at: Text }
data Sheet is Json { orders: List<Order> }
data Event is Json { kind: Text }
data Page is Json { day: Int, events: List<Event> }
data Diary is Json { pages: List<Page> }

const most_orders = 320

// Starts the server, and waits until it says that it's ready.
fn start() -> exec.Child {
  program = settings.program("PROGRAM") else panic("PROGRAM isn't set")
  options = exec.Start {
    output: :pipe,
    error: :inherit,
    overrides: exec.any_environment(),
    env: [
      exec.Variable { name: "STEWARD_NAME", value: "steward" },
      exec.Variable { name: "STEWARD_PASSWORD", value: "a long password" },
    ],
  }

  :started(server) = exec.start(program, options) else panic("the server didn't start")
  if Exec.stream(server, :output)?.next() is none { panic("the server didn't start") }
  server
}

fn main() {
  url = settings.url("URL") else panic("URL isn't set")
  var api = web.Client { site: web.site(url) }, server = start()
  token = api.post_json<Joined>("/login", `{"name":"steward","password":"a long password"}`).token
  api.auth = web.bearer_from_secret(copy token, url)
  id = api.post_json<Opened>("/seasons", `{"name":"Winter","day_seconds":1}`).id
  _ = api.post_json<json.Tree>("/seasons/{id}/plant", `{"name":"Goliath"}`)
  orders = List.filled(most_orders, Order { do: "remove", at: "m15s4" })
  sheet = web.Request { method: "PUT", body: :json(json.encode(Sheet { orders })) }
  _ = api.request("/seasons/{id}/plant/orders/10", sheet)

  // The orders are really on the disk, and the days go on by themselves.
  _ = exec.stop(server, :kill, 0s)
  server = start()
  for _ in 0..60 {
    if api.get_json<Diary>("/seasons/{id}/plant/diary?from=10").pages.first() is some(page) {
      if page.events.count(event => event.kind == "order_skipped") != most_orders {
        panic("the orders were lost")
      }

      if exec.stop(server, :term, 10s) is not :exited(0) { panic("the server didn't stop cleanly") }
      return
    }

    _ = tasks.sleep(1s)
  }

  panic("the tenth day never ended")
}
