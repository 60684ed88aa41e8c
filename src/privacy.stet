// Proves that what an outsider is sent about a run doesn't depend on another team's runs. Nothing
// calls this. Replies that walk an index or a log are beyond it, so privacy.tests compares those.
import error
import server/api_keys
import server/http { SignedIn }
import server/members { Members }
import server/private_rows { Private }
import ./access
import ./gossip/outcome { Outcome }
import ./live
import ./results { DetectionReply, ReportReply }
import ./runs { RunReply }
import ./state { Detections, Run, State, StoredScript }

pub type Part = summary | report | detection | updates

// A GET of one of a run's parts, under the path of any team.
pub data Get { team: Text, id: Text, part: Part }

type Answer =
  | summary(RunReply)
  | report(ReportReply)
  | detection(DetectionReply)
  | version(Int)
  | refused(error.Error)

fn answer(state: State, accounts: Members, caller: SignedIn<Text>, get: Get) -> Answer {
  {
    viewer = access.viewer_for(state, accounts, caller, get.team, :see_runs)
    match get.part {
      :summary => Answer.summary(runs.describe(state, viewer, get.id))
      :report => Answer.report(results.report(state, viewer, get.id))
      :detection => Answer.detection(results.detection_of(state, viewer, get.id))
      :updates => Answer.version(live.version(state, viewer, :run, get.id))
    }
  } catch refusal {
    :refused(refusal)
  }
}

pub type Change =
  | run(Private<Run>)
  | script(Private<StoredScript>)
  | outcome(Private<Outcome>)
  | detections(Private<Detections>)

// Adding or replacing one of `team`'s rows makes no difference to the answer, even to a refusal.
pub fn hidden_row_changes_no_answer(
  edit state: State,
  accounts: Members,
  caller: SignedIn<Text>,
  get: Get,
  team: Text,
  id: Text,
  change: Change,
) -> ProofOnly<Bool> fails nothing {
  claim result

  is_member = state.teams.get(team) is some(row) and row.roles.has(caller.id)
  if is_member or api_keys.team_of(accounts, caller) == team { return proof_only(true) }

  before = answer(state, accounts, caller, get)
  match change {
    :run(row) => state.runs.put((team, id), row)
    :script(row) => state.scripts.put((team, id), row)
    :outcome(row) => state.outcomes.put((team, id), row)
    :detections(row) => state.detections.put((team, id), row)
  }

  after = answer(state, accounts, caller, get)
  proof_only(identical(before, after))
}
