// What a repeated write gets, as its sender joins and leaves teams.
import tasks
import server/scenarios { Reply, TestClient }
import ./clients { add_member, create_team, sign_up, small_run, small_sweep, with_server }

const submissions = [("runs", small_run), ("sweeps", small_sweep)]

fn is_same(reply: Reply, other: Reply) -> Bool {
  reply.status() == other.status() and reply.body == other.body
}

test "a retry gets its first reply after I leave another team, or am removed" with scenarios {
  with_server(() => {
    (ann, bo) = (sign_up("ann"), sign_up("bo"))
    (red, blue) = (create_team(ann, "red"), create_team(bo, "blue"))
    for (kind, body) in submissions {
      retrier = ann.with_header("idempotency-key", kind)
      first = retrier.post("{red}/{kind}", body)
      expect first.status() == 202
      for remover in [bo, ann] {
        expect remover.delete(add_member(bo, blue, ann)).status() == 204
        expect is_same(retrier.post("{red}/{kind}", body), first)
      }

      expect ann.get("{red}/{kind}").int_at("items.size") == 1
    }
  })
}

test "a retry in a team that has removed me shows nothing, and does nothing" with scenarios {
  with_server(() => {
    (ann, bo) = (sign_up("ann"), sign_up("bo"))
    blue = create_team(bo, "blue")
    for (kind, body) in submissions {
      membership = add_member(bo, blue, ann)
      retrier = ann.with_header("idempotency-key", kind)
      id = retrier.post("{blue}/{kind}", body).text_at("id")
      expect bo.delete(membership).status() == 204

      retry = retrier.post("{blue}/{kind}", body)
      expect 400 <= retry.status() < 500 and not retry.contains(id)
      expect bo.get("{blue}/{kind}").int_at("items.size") == 1
    }
  })
}

test "a retry of creating a team shows it only while I'm in it" with scenarios {
  with_server(() => {
    (ann, bo) = (sign_up("ann"), sign_up("bo"))
    retrier = ann.with_header("idempotency-key", "k")
    first = retrier.post("/teams", `{"name":"red"}`)
    expect bo.delete(add_member(bo, create_team(bo, "blue"), ann)).status() == 204
    expect is_same(retrier.post("/teams", `{"name":"red"}`), first)

    red = "/teams/{first.text_at("id")}"
    _ = add_member(ann, red, bo, "owner")
    expect bo.delete("{red}/members/{ann.get("/me").text_at("id")}").status() == 204
    retry = retrier.post("/teams", `{"name":"red"}`)
    expect retry.text_at("error") == "already_done" and not retry.contains(first.text_at("id"))
    expect ann.get("/teams").int_at("items.size") == 0
  })
}

test "stepping down as an owner and leaving can each be retried" with scenarios {
  with_server(() => {
    (ann, bo) = (sign_up("ann"), sign_up("bo"))
    membership = add_member(bo, create_team(bo, "blue"), ann, "owner")
    for _ in 0..2 {
      expect ann.with_header("idempotency-key", "down")
          .put(membership, `{"role":"member"}`)
          .status()
        == 200
    }

    for _ in 0..2 {
      expect ann.with_header("idempotency-key", "out").delete(membership).status() == 204
    }
  })
}

test "retries that race with each other and with my removal make at most one run" with scenarios {
  with_server(() => {
    (ann, bo) = (sign_up("ann"), sign_up("bo"))
    blue = create_team(bo, "blue")
    membership = add_member(bo, blue, ann)
    retrier = ann.with_header("idempotency-key", "k")
    replies = simulate(only: [], () => tasks.map_index(3, i => {
      if i == 2 { bo.delete(membership) } else { retrier.post("{blue}/runs", small_run) }
    }))

    accepted = replies[..2].filter(reply => reply.status() != 404)
    expect accepted.all(reply => reply.status() == 202 and is_same(reply, accepted[0]))
    expect bo.get("{blue}/runs").int_at("items.size") == min(accepted.size, 1)
    expect retrier.post("{blue}/runs", small_run).status() == 404
  })
}

type TeamNumber = Int where 0 <= it < 2
type Write = run | sweep | membership
type Step = write(Write) | be_added | be_removed | leave
type Steps = List<(TeamNumber, Step)> where it.size <= 10

// A write that worked, with the client that sends its key.
data Done { team: TeamNumber, write: Write, retrier: TestClient, reply: Reply }

fn send(client: TestClient, team: Str, write: Write, guest: Str) -> Reply {
  match write {
    :run => client.post("{team}/runs", small_run)
    :sweep => client.post("{team}/sweeps", small_sweep)
    :membership => client.put("{team}/members/{guest}", `{"role":"member"}`)
  }
}

test "a retry's answer depends only on whether I'm in its team now" (steps: Steps) with scenarios {
  set_time_limit(5m)
  with_server(() => {
    (ann, bo) = (sign_up("ann"), sign_up("bo"))
    guest = sign_up("cy").get("/me").text_at("id")
    teams = [create_team(bo, "red"), create_team(bo, "blue")]
    memberships = teams.map(team => add_member(bo, team, ann, "owner"))

    var is_in = [true, true], history = List<Done>()
    for at, (team, step) in steps {
      match step {
        :write(write) => {
          retrier = ann.with_header("idempotency-key", "k{at}")
          reply = send(retrier, teams[team], write, guest)
          expect (reply.status() < 300) == is_in[team]
          if is_in[team] { history.push(Done { team, write, retrier, reply }) }
        }
        :be_added => {
          _ = add_member(bo, teams[team], ann, "owner")
          is_in[team] = true
        }
        :be_removed | :leave => {
          remover = if step is :leave { ann } else { bo }
          expect remover.delete(memberships[team]).status() == if is_in[team] { 204 } else { 404 }
          is_in[team] = false
        }
      }

      for done in history {
        retry = send(done.retrier, teams[done.team], done.write, guest)
        if is_in[done.team] {
          expect is_same(retry, done.reply)
        } else {
          expect 400 <= retry.status() < 500 and not retry.contains(done.reply.text_at("id"))
        }
      }
    }

    for number, team in teams {
      for (write, kind) in [(Write.run, "runs"), (Write.sweep, "sweeps")] {
        expect bo.get("{team}/{kind}").int_at("items.size")
          == history.count(done => done.team == number and done.write == write)
      }
    }
  })
}
