// Removes the log of a run that has failed, or been cancelled or deleted. A log can be too large to
// remove in one change, so each job removes a part of it.
part of runner

data Purges {}

Purges is jobs.Queue {
  name = "purges"
  Value = RunId
}

const chunks_per_purge = 100

fn discard_log(edit tx: Tx, viewer: Viewer, id: Str, run: Run) {
  if run.event_count > 0 {
    Purges {}.add(edit tx, viewer.team(), RunId { team: viewer.team(), run: id })
  }
}

fn purge_logs() {
  Purges {}.run(database, :one_peer, _ => (), purge, jobs.Options { give_up: :not_ever })
}

fn purge(edit state: State, edit tx: Tx, id: RunId, _answer: ()) {
  tx.allow_when_full()
  removed = state.logs.remove_range(:under((id.team, id.run)), limit: chunks_per_purge)
  if removed.size == chunks_per_purge { Purges {}.add(edit tx, id.team, id) }
}
