import tasks
import server/scenarios { anonymous }
import ../scenes { disabling, hire, with_server }

with scenarios

test "only an admin makes accounts, and a disabled one is shut out" {
  with_server(() => {
    admin = scenes.log_in("root")
    manager = hire(admin, "meg", "manager")
    expect manager.post("/accounts", scenes.account("eve", "admin")).status() == 403
    expect anonymous().get("/boilers").status() == 401

    listed = admin.get("/accounts")
    expect listed.text_at("accounts.1.role") == "manager"
    expect admin.post("/accounts/{listed.text_at("accounts.1.id")}/disable", "").status() == 204
    expect manager.get("/boilers").status() == 401
  })
}

test "people can replace the password that they were given" {
  with_server(() => {
    ida = hire(scenes.log_in("root"), "ida", "inspector")
    expect ida.post("/password", `{"old_password":"ida password","new_password":"only ida knows"}`)
        .status()
      == 200
    expect anonymous().post("/login", `{"name":"ida","password":"ida password"}`).status() == 401
    expect anonymous().post("/login", `{"name":"ida","password":"only ida knows"}`).status() == 200
  })
}

test "an admin who has left can be shut out" {
  with_server(() => {
    root = scenes.log_in("root")
    departed = hire(root, "al", "admin")
    expect root.post(disabling(root, "al"), "").status() == 204
    expect departed.post("/permits", scenes.permit_of(9)).status() == 401
  })
}

test "one admin is left, even if each disables both at once" {
  with_server(() => {
    root = scenes.log_in("root")
    admins = [root, hire(root, "al", "admin")]
    paths = ["root", "al"].map(name => disabling(root, name))
    expect root.post(paths[0], "").text_at("error") == "own_account"

    statuses = simulate(
      only: [],
      () => tasks.map_index(4, i => admins[i / 2].post(paths[i % 2], "").status()),
    )
    expect statuses.count(status => status == 204) == 1
    expect admins.map(admin => admin.get("/accounts").status()).sorted() == [200, 401]
  })
}
