import server/scenarios { kill, start, stored_rows }
import ./clients { sign_up, with_server }

test "a team is saved once for each idempotency key, and survives a crash" with scenarios {
  with_server(() => {
    ann = sign_up("ann").with_header("idempotency-key", "k")
    for _ in 0..2 {
      expect ann.post("/teams", `{"name":"red"}`).text_at("role") == "owner"
    }

    kill()
    start([])
    expect stored_rows("teams").size == 1
  })
}
