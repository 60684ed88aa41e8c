import server/scenarios { anonymous, as_user }
import ./clients { sign_up, with_server }

test "logging out ends that session, and no other" with scenarios {
  with_server(() => {
    first = sign_up("ann")
    login = anonymous().post("/login", "name=ann&password=ann+password", :form)
    second = as_user("ann again").with_login(login)
    expect second.get("/me").status() == 200

    _ = second.post("/logout", "")
    expect second.get("/me").status() == 401 and first.get("/me").status() == 200
  })
}
