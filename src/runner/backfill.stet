// Measures the runs that finished under a release that had no detection times, from their stored
// logs. A team has one job at a time, which measures one run, so teams take turns and a large
// backlog needs no memory.
part of runner

// The job is for the team's newest unmeasured run that's older than `before`.
data Bookmark { team: Text, before: Text? = none }
Bookmark is Json { is_saved = true }

data Measurements {}

Measurements is jobs.Queue {
  name = "measurements"
  Value = Bookmark
}

fn start_backfill(edit router: http.Router<Text>) {
  options = jobs.Options { ..long_job_options, max_concurrent: 4 }
  router.background(() => add_measurements())
  router.background(() => {
    Measurements {}.run(database, :exact, job => measure_next(job.value), save_measured, options)
  })
}

fn add_measurements() {
  for team in database.state().teams.all().keys() {
    is_behind = store.read_state(database.state(), state => {
      state.detections.count_under(team) < state.runs.count_by(it => it.with_real_deaths, team)
    })

    if not is_behind { continue }
    database.change(rules.no_caller(), (_, tx) => {
      // An earlier release may have run since this job was saved, so it begins again from the
      // newest.
      Measurements {}.remove_for(edit tx, team)
      Measurements {}.add(edit tx, team, Bookmark { team })
    })
  }
}

fn next_unmeasured(state: State, viewer: Viewer, before: Text?) -> (Text, Run)? {
  rows = state.runs.all_with_key(it => it.with_real_deaths, viewer.team())
  for row in rows.before(before.map(id => viewer.key(id))).reversed() {
    if not state.detections.has(row.key()) { return (row.key().1, viewer.open(row.value())) }
  }

  none
}

data Measured { run: Text, detections: Detections }

// Returns none if the team has no run left to measure.
fn measure_next(bookmark: Bookmark) -> Measured? {
  viewer = access.viewer_for_job(bookmark.team)

  // The log stays whole in this version of the state, even if the run is deleted meanwhile.
  snapshot = database.state()
  (id, run) =
    try store.read_state(copy snapshot, state => next_unmeasured(state, viewer, bookmark.before))

  var detector = Detector(run.order.parameters.cluster_size)
  for position in 0..run.event_count.ceil_div(events_per_chunk) {
    if not tasks.yield_now() { fail error.unavailable("the measurement was canceled") }
    detector.follow(
      store.read_state(copy snapshot, state => results.log_chunk(state, viewer, id, position))
    )
  }

  Measured { run: id, detections: Detections { deaths: detector.finish() } }
}

fn save_measured(edit state: State, edit tx: Tx, bookmark: Bookmark, measured: Measured?) {
  Measured { run, detections } = measured else return
  viewer = access.viewer_for_job(bookmark.team)
  if state.runs.has(viewer.key(run)) { save_detections(edit state, viewer, run, detections) }
  Measurements {}.add(edit tx, bookmark.team, Bookmark { ..bookmark, before: run })
}
