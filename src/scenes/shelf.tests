// Moving a finished season's plants to the disk.
import server/scenarios { anonymous, becomes_true, wait }
import ../luck { ChosenLuck, Luck }
import ../main { with_server }
import ../samples { example }
import ./steps {
  all_told, day_ends_at, job_at, open_season, order, restart, results_of, sign_up, sow, stand,
  wait_days,
}

with Luck = ChosenLuck {}

test "a finished season's plants leave the memory, and every reply stays as it was" with scenarios {
  set_time_limit(120s)
  with_server(() => {
    season = open_season()
    (ann, bo) = (sow("ann", season), sow("bo", season))
    expect stand(ann, season, example).status() == 200
    expect order(bo, season, 10, job_at("cut", "m1")).status() == 200
    people = [ann, bo, sign_up("cy"), anonymous()]
    since = scenarios.checkpoint()
    wait_days(119)
    wait(day_ends_at(season) + 50ms - Clock.now())
    after_show = all_told(people, season)
    expect results_of(season).placings.size == 1 and results_of(season).unplaced.size == 1

    expect not since.was_logged("are on disk")
    expect becomes_true(10s, () => since.was_logged("are on disk"))
    expect all_told(people, season) == after_show
    restart()
    expect all_told(people, season) == after_show
  })
}
