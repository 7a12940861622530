// The salespeople's accounts, and how managers are added and shut out.
import server/scenarios { TestClient, anonymous, kill, power_loss, run_command, start }
import /src/main { with_server }
import ./steps {
  Staffed, adjust, close_and_review, commit, hire, log_in, monday, packs_in, replace_meera, rows_of,
  soap, take_orders, try_login,
}

with scenarios

// Restarts the server with this manager's name and password among its settings.
fn start_with_manager(name: Str) {
  start(["MANAGER_NAME={name}", "MANAGER_PASSWORD={name} password"])
}

fn is_shut_out(client: TestClient, name: Str) -> Bool {
  login = try_login(name)
  client.get("/shops").status() == 401
    and client.post("/products/soap/stock", `{"units":1}`).status() == 401
    and login.status() == 403
    and login.text_at("error") == "shut_out"
}

// Each manager's name, and whether they're shut out.
fn managers_seen_by(manager: TestClient) -> List<Text> {
  reply = manager.get("/managers")
  rows_of(reply, "managers").map(row => {
    "{reply.text_at("{row}.name")} {reply.json_at("{row}.disabled")}"
  })
}

test "the manager adds a salesperson, shuts them out and lets them back in" {
  with_server(() => {
    meera = log_in("meera")
    id = hire(meera, "ravi")
    ravi = log_in("ravi")
    expect ravi.put("/products/soap", soap).status() == 403

    expect meera.post("/salespeople/{id}/disable", "").status() == 204
    expect ravi.post("/logout", "").status() == 401
    listed = meera.get("/salespeople")
    expect listed.int_at("salespeople.size") == 1
    expect listed.json_at("salespeople.0.disabled") == "true"

    expect meera.put("/salespeople/{id}/password", `{"password":"ravi password"}`).status() == 204
    change = `{"old_password":"ravi password","password":"only ravi knows"}`
    expect log_in("ravi").put("/me/password", change).status() == 200
    expect anonymous().post("/login", `{"name":"ravi","password":"ravi password"}`).status() == 401
  })
}

test "the managers are listed, to managers alone" {
  with_server(() => {
    _ = hire(log_in("meera"), "ravi")
    start_with_manager("nina")
    ids = ["meera", "nina"].map(name => try_login(name).text_at("id"))
    expect log_in("nina").get("/managers").body
      == "\{\"managers\":[\{\"id\":\"{ids[0]}\",\"name\":\"meera\",\"disabled\":false},"
        + "\{\"id\":\"{ids[1]}\",\"name\":\"nina\",\"disabled\":false}]}"
    expect log_in("ravi").get("/managers").status() == 403
    expect anonymous().get("/managers").status() == 401
  })
}

test "a manager is shut out at a start, and a new one finishes their evening" {
  with_server(() => {
    Staffed { meera, ravi, .. } = take_orders(stock: 100)
    other_session = log_in("meera")
    expect adjust(meera, "anand", 3).status() == 200
    paths = ["orders", "adjustments", "plan"].map(part => "{monday}/{part}")
    shown = paths.map(path => meera.get(path).body)

    replace_meera()
    expect is_shut_out(meera, "meera") and is_shut_out(other_session, "meera")
    nina = log_in("nina")
    expect paths.map(path => nina.get(path).body) == shown
    commit(nina, monday)
    expect packs_in(ravi.get("{monday}/deliveries")) == [3, 2]
    expect managers_seen_by(nina) == ["meera true", "nina false"]
    expect ravi.get("/managers").status() == 403
  })
}

test "what a manager committed outlasts them, but their stored replies aren't sent again" {
  with_server(() => {
    meera = take_orders(stock: 100).meera
    approval = close_and_review(meera, monday)
    retrying = meera.with_header("idempotency-key", "commit-1")
    expect retrying.post("{monday}/commit", approval).status() == 200
    paths: List<Text> = ["/evenings", monday, "{monday}/deliveries", "{monday}/vans/van-1"]
    shown = paths.map(path => meera.get(path).body)

    replace_meera()
    expect retrying.post("{monday}/commit", approval).status() == 401
    nina = log_in("nina")
    expect paths.map(path => nina.get(path).body) == shown
  })
}

test "no later start lets a manager back, and naming them again is harmless" {
  with_server(() => {
    meera = log_in("meera")
    replace_meera()
    power_loss()
    start([
      "MANAGER_NAME={each("meera", "Meera")}",
      "MANAGER_PASSWORD=meera password",
      "SHUT_OUT_MANAGER={each("", "meera", "MEERA")}",
    ])

    expect is_shut_out(meera, "meera")
    expect managers_seen_by(log_in("nina")) == ["meera true", "nina false"]
  })
}

test "no request shuts out or restores a manager" {
  with_server(() => {
    meera = log_in("meera")
    replace_meera()
    start_with_manager("omar")
    nina = log_in("nina")
    for at in 0..3 {
      account = "/salespeople/{nina.get("/managers").text_at("managers.{at}.id")}"
      expect nina.post("{account}/disable", "").status() == 403
      expect nina.put("{account}/password", `{"password":"meera password"}`).status() == 403
    }

    expect nina.post("/salespeople", `{"name":"meera","password":"meera password"}`).status() == 409
    expect is_shut_out(meera, "meera")
    expect managers_seen_by(nina) == ["meera true", "nina false", "omar false"]
  })
}

test "a start that would shut out the last manager, or someone else, says why and fails" {
  with_server(() => {
    _ = hire(log_in("meera"), "ravi")
    replace_meera()
    (nina, ravi) = (log_in("nina"), log_in("ravi"))
    (name, reason) = each(
      ("nina", "no manager would be left"),
      ("ravi", "isn't a manager's name"),
      ("nobody", "isn't a manager's name"),
    )

    kill()
    refused = run_command("SHUT_OUT_MANAGER={name}")
    expect refused.exit_code == 2 and refused.stderr.contains(reason)

    start(["SHUT_OUT_MANAGER="])
    expect [nina, ravi, log_in("nina"), log_in("ravi")].all(it => it.get("/shops").status() == 200)
    expect managers_seen_by(nina) == ["meera true", "nina false"]
  })
}

test "the only manager stays if their successor can't be added" {
  with_server(() => {
    meera = log_in("meera")
    _ = hire(meera, "ravi")
    kill()
    successor = each("MANAGER_NAME=nina MANAGER_PASSWORD=short", "MANAGER_NAME=ravi")
    refused = run_command("{successor} SHUT_OUT_MANAGER=meera")
    expect refused.exit_code == 2 and refused.stderr.contains("no manager would be left")

    start([])
    expect managers_seen_by(meera) == ["meera false"]
  })
}

test "a manager whose name is an email address can be shut out" {
  with_server(() => {
    start_with_manager("omar@example.com")
    omar = log_in("omar@example.com")
    start(["SHUT_OUT_MANAGER=omar@example.com"])
    expect is_shut_out(omar, "omar@example.com")
  })
}

test "whatever fails in the start that replaces a manager, it never serves them" {
  set_time_limit(120s)
  with_server(() => {
    meera = log_in("meera")
    kill()
    reply = simulate(() => {
      replace_meera()
      meera.get("/managers")
    })

    expect reply.end is not :status(200)
    expect is_shut_out(meera, "meera")

    // Nina is listed first if the clock was set back before she was added.
    expect managers_seen_by(log_in("nina")).sorted() == ["meera true", "nina false"]
  })
}
