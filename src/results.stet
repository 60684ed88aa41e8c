// What a finished run gives: its report, its detection times, its event log and the timeline of
// every node's view.
import error
import json { Json }
import server/http { Request, SignedIn }
import server/verbs { Verbs }
import ./access { Viewer }
import ./gossip/cluster { NodeId }
import ./gossip/detection { Detection }
import ./gossip/events { Event, Kind }
import ./gossip/outcome { Counts, FalseDeaths, RealDeath }
import ./gossip/reports { Report, Status }
import ./gossip/scenario { TimeMs }
import ./paging { Page, PageSize }
import ./state { Run, State }
import ./workers { events_per_chunk }

pub fn add_routes(edit router: http.Router<Text>) {
  router.read("GET /teams/:team/runs/:id/report", show_report)
  router.read("GET /teams/:team/runs/:id/detection", show_detection)

  // These may have to read a whole log.
  router.with(http.Options { cpu: 30s }, group => {
    group.read("GET /teams/:team/runs/:id/events", list_events)
    group.read("GET /teams/:team/runs/:id/timeline", list_view_changes)
    group.read("GET /teams/:team/runs/:id/views", show_views)
  })
}

fn finished_run(state: State, viewer: Viewer, id: Str) -> Run {
  run = viewer.open(state.runs.get(viewer.key(id)))
  match run.progress {
    :finished(_) => run
    :queued | :running => fail error.conflict("the run hasn't finished yet", "not_finished")
    :failed(_) => fail error.conflict("the run failed, so it has no results", "run_failed")
    :cancelled =>
      fail error.conflict("the run was cancelled, so it has no results", "run_cancelled")
  }
}

pub data ReportReply is Json {
  counts: Counts,
  false_deaths: List<FalseDeaths>,
  real_deaths: List<RealDeath>,
}

pub fn report(state: State, viewer: Viewer, id: Str) -> ReportReply {
  _ = finished_run(state, viewer, id)
  outcome = viewer.open(state.outcomes.get(viewer.key(id)))
  ReportReply {
    counts: outcome.counts(),
    false_deaths: outcome.false_deaths,
    real_deaths: outcome.real_deaths,
  }
}

fn show_report(caller: SignedIn<Text>, request: Request, team: Str, id: Str) -> ReportReply {
  access.read(caller, request, team, :see_runs, (state, viewer) => report(state, viewer, id))
}

// Returns the real deaths in a run's report, or none if they haven't been measured yet.
pub fn measured_deaths(state: State, viewer: Viewer, id: Str, run: Run) -> List<Detection>? {
  if not run.has_real_deaths() { return [] }
  viewer.open(try state.detections.get(viewer.key(id))).deaths
}

pub fn not_measured() -> error.Error {
  error.conflict("a run from before the upgrade hasn't been measured yet", "not_measured")
}

pub data DetectionReply is Json { deaths: List<Detection> }

pub fn detection_of(state: State, viewer: Viewer, id: Str) -> DetectionReply {
  run = finished_run(state, viewer, id)
  DetectionReply { deaths: measured_deaths(state, viewer, id, run) else fail not_measured() }
}

fn show_detection(caller: SignedIn<Text>, request: Request, team: Str, id: Str) -> DetectionReply {
  access.read(caller, request, team, :see_runs, (state, viewer) => detection_of(state, viewer, id))
}

pub fn log_chunk(state: State, viewer: Viewer, id: Str, position: Int) -> List<Event> {
  stored = state.logs.get((viewer.team(), id, position)) else panic("a finished log is whole")
  events.unpack(viewer.open(stored).packed)
}

// Passes `visit` each of a finished run's events and its number, from number `first` on, until it
// returns false.
fn scan(state: State, viewer: Viewer, id: Str, first: Size, visit: fn(Int, Event) -> Bool) {
  chunk_count = finished_run(state, viewer, id).event_count.ceil_div(events_per_chunk)
  for position in first / events_per_chunk..chunk_count {
    for at, event in log_chunk(state, viewer, id, position) {
      number = position * events_per_chunk + at
      if number >= first and not visit(number, event) { return }
    }
  }
}

// An empty `kind` is every kind. `cursor` is the number of the event to start at.
data Search is http.Query {
  kind: List<Kind> = [],
  node: NodeId?,
  member: NodeId?,
  from_ms: TimeMs = 0,
  until_ms: TimeMs?,
  cursor: Size?,
  limit: PageSize = 1000,
}

fn Search.matches(self, event: Event) -> Bool {
  (@kind.is_empty() or @kind.has(event.kind))
    and (@node is none or @node == event.node)
    and (@member is none or @member == event.member)
    and event.at_ms >= @from_ms
}

// Returns a page of the items that `to_item` makes of the matching events.
fn find<T: Owned>(
  state: State,
  viewer: Viewer,
  id: Str,
  search: Search,
  to_item: fn(Event) -> T?,
) -> Page<T> {
  var page = Page<T> { items: [], next: none }
  scan(state, viewer, id, search.cursor else 0, (number, event) => {
    if search.until_ms is some(end) and event.at_ms >= end { return false }
    if not search.matches(event) { return true }
    item = to_item(event) else return true
    if page.items.size < search.limit { page.items.push(item) } else { page.next = "{number}" }
    page.next is none
  })

  page
}

fn list_events(
  caller: SignedIn<Text>,
  request: Request,
  team: Str,
  id: Str,
  search: Search,
) -> Page<Event> {
  access.read(caller, request, team, :see_runs, (state, viewer) => {
    find(state, viewer, id, search, event => some(event))
  })
}

// From `at_ms` on, this is what `node` believed about `member`.
data ViewChange is Json { at_ms: Int, node: Int, member: Int, status: Status, incarnation: u32 }

fn list_view_changes(
  caller: SignedIn<Text>,
  request: Request,
  team: Str,
  id: Str,
  search: Search,
) -> Page<ViewChange> {
  access.read(caller, request, team, :see_runs, (state, viewer) => {
    find(state, viewer, id, search, event => {
      Report { status, incarnation } = try event.new_view()
      ViewChange { at_ms: event.at_ms, node: event.node, member: event.member, status, incarnation }
    })
  })
}

data When is http.Query { at_ms: TimeMs? }

// `views[node][member]` is what the node believed once everything at `at_ms` had happened.
data ViewsReply is Json { at_ms: Int, views: List<List<Report>> }

fn show_views(
  caller: SignedIn<Text>,
  request: Request,
  team: Str,
  id: Str,
  when: When,
) -> ViewsReply {
  access.read(caller, request, team, :see_runs, (state, viewer) => {
    order = finished_run(state, viewer, id).order
    at_ms = when.at_ms else order.duration_ms
    error.check(at_ms <= order.duration_ms, "at_ms is after the end of the run")

    size = order.parameters.cluster_size
    var views = List.filled(size, List.filled(size, Report {}))
    scan(state, viewer, id, 0, (_, event) => {
      if event.at_ms > at_ms { return false }
      if event.new_view() is some(report) { views[event.node][event.member] = report }
      true
    })

    ViewsReply { at_ms, views }
  })
}
