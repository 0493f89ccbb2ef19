// Moving a finished season's plants to the disk.
import server/scenarios { anonymous, becomes_true, consistently, wait }
import ../luck { ChosenLuck, Luck }
import ../main { with_server }
import ../samples { example }
import ./steps {
  all_told, day_ends_at, during, job_at, open_season, order, restart, results_of, sign_up, sow,
  stand, wait_days,
}

with Luck = ChosenLuck {}

// Returns just after the show, before any plant has been moved.
fn wait_for_show(season: Str) {
  wait_days(119)
  wait(day_ends_at(season) + 50ms - Clock.now())
}

test "a finished season's plants leave the memory, and every reply stays as it was" with scenarios {
  set_time_limit(120s)
  with_server(() => {
    season = open_season()
    (ann, bo) = (sow("ann", season), sow("bo", season))
    expect stand(ann, season, example).status() == 200
    expect order(bo, season, 10, job_at("cut", "m1")).status() == 200
    people = [ann, bo, sign_up("cy"), anonymous()]
    since = scenarios.checkpoint()
    wait_for_show(season)
    after_show = all_told(people, season)
    expect results_of(season).placings.size == 1 and results_of(season).unplaced.size == 1

    expect not since.was_logged("are on disk")
    expect becomes_true(10s, () => since.was_logged("are on disk"))
    expect all_told(people, season) == after_show
    restart()
    expect all_told(people, season) == after_show
  })
}

test "plants that can't be moved at first are moved once saving works again" with scenarios {
  set_time_limit(120s)
  with_server(() => {
    season = open_season()
    _ = (sow("ann", season), sow("bo", season))
    since = scenarios.checkpoint()
    wait_for_show(season)
    shown = results_of(season)
    expect shown.placings.size == 2
    during(:full_disk, 0s, () => { expect consistently(12s, () => results_of(season) == shown) })

    expect not since.was_logged("are on disk")
    expect becomes_true(1m, () => since.was_logged("are on disk"))
    expect results_of(season) == shown
  })
}

test "a newcomer who takes a deleted grower's name gets none of their season" with scenarios {
  set_time_limit(120s)
  with_server(() => {
    season = open_season()
    (_, cy) = (sow("ann", season), sow("cy", season))
    expect stand(cy, season, example).status() == 200
    since = scenarios.checkpoint()
    wait_for_show(season)
    expect becomes_true(10s, () => since.was_logged("are on disk"))
    expect cy.call("DELETE", "/me", `{"password":"cy password"}`).status() == 204

    newcomer = sign_up("cy")
    for path in ["/plant", "/plant/diary", "/plant/standing"] {
      expect newcomer.get("{season}{path}").status() == 404
    }

    for path in ["/tapes", "/results"] {
      listed = newcomer.get("{season}{path}")
      expect listed.contains(`"grower":"ann"`) and not listed.contains(`"grower":"cy"`)
    }
  })
}
