// Server-sent events for open pages. Each stream says `changed` at once, and again whenever a run
// starts or ends. The page then reads the usual routes.
import error
import server/http { Request, SignedIn, Stream }
import server/updates
import server/verbs { Verbs }
import ./access { Viewer }
import ./state { database, stage, State }

pub fn add_routes(edit router: http.Router<Text>) {
  router.stream("GET /teams/:team/runs/:id/updates", watch_run)
  router.stream("GET /teams/:team/sweeps/:id/updates", watch_sweep)
}

pub type Subject = run | sweep

// Returns a number that rises with each change to show.
pub fn version(state: State, viewer: Viewer, subject: Subject, id: Str) -> Int {
  match subject {
    :run => stage(viewer.open(state.runs.get(viewer.key(id))).progress)
    :sweep => {
      if not state.sweeps.has(viewer.key(id)) { fail error.not_found() }
      state.runs.sum_by(it => it.sweep, viewer.key(id))
    }
  }
}

fn watch(
  caller: SignedIn<Text>,
  edit out: Stream,
  request: Request,
  team: Str,
  subject: Subject,
  id: Str,
) {
  // This refuses with 404 as the other routes do, where the stream itself would say 403.
  _ = access.read(
    caller,
    request,
    team,
    :see_runs,
    (state, viewer) => version(state, viewer, subject, id),
  )

  // The stream ends once the subject is deleted, or the caller is no longer in the team.
  updates.notify_on_change(request, caller.id, edit out, () => {
    state = database.state()
    {
      viewer = access.viewer_for(state, database.members(), caller, team, :see_runs)
      some(version(state, viewer, subject, id))
    } catch error.Error { status: 404, .. } {
      none
    }
  })
}

fn watch_run(caller: SignedIn<Text>, edit out: Stream, request: Request, team: Str, id: Str) {
  watch(caller, edit out, request, team, :run, id)
}

fn watch_sweep(caller: SignedIn<Text>, edit out: Stream, request: Request, team: Str, id: Str) {
  watch(caller, edit out, request, team, :sweep, id)
}
