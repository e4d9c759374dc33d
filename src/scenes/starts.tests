// What a start does about the administrator, and when it refuses to serve.
import server/scenarios { TestClient, anonymous, as_user, start }
import ../main
import ./center {
  account_json, disable, hire, log_in, open_center, sheet_json, try_log_in, try_start, with_server,
}

with scenarios

// Expects a start to fail, and to name this setting alone. Then starts with no ADMIN_NAME.
fn expect_refused_start(name: Str, password: Str, at_fault: Str) {
  said = try_start(name, password) else "it serves"
  for setting in ["ADMIN_NAME", "ADMIN_PASSWORD"] {
    expect said.contains(setting) == (setting == at_fault)
  }

  start(["ADMIN_NAME="])
}

// Expects these accounts and no others. Only the latest administrator has any way in, and none of
// the workers has lost theirs.
fn expect_in_office(workers: [TestClient], administrators: [TestClient]) {
  latest = administrators[administrators.size - 1]
  everyone = administrators[..1] + workers + administrators[1..]
  listed = latest.get("/accounts")
  expect listed.int_at("accounts.size") == everyone.size
  for at, person in everyone {
    is_worker = workers.any(worker => worker.name == person.name)
    is_out = not is_worker and person.name != latest.name
    expect listed.text_at("accounts.{at}.name") == person.name
    expect listed.json_at("accounts.{at}.disabled") == "{is_out}"
    expect person.get("/accounts").status()
      == if is_out { 401 } else if is_worker { 403 } else { 200 }
    expect try_log_in(person.name).status() == if is_out { 403 } else { 200 }
    if not is_worker {
      id = listed.text_at("accounts.{at}.id")
      expect latest.post("/accounts/{id}/disable", "").status() == 403
    }
  }
}

test "the very first start names the setting at fault too" {
  scenarios.run(main.main, () => {
    expect_refused_start(" ", "a long password", at_fault: "ADMIN_NAME")
    for password in ["", "short"] {
      expect_refused_start("admin", password, at_fault: "ADMIN_PASSWORD")
    }

    expect try_start("admin", "admin password") is none
    expect log_in("admin").get("/accounts").int_at("accounts.size") == 1
  })
}

test "a start that adds an administrator shuts out the earlier one" {
  with_server(() => {
    thief = log_in("admin")
    start(["ADMIN_NAME=chief", "ADMIN_PASSWORD=chief password"])
    expect thief.post("/accounts", account_json("eve", "clerk")).status() == 401
    expect try_log_in("admin").text_at("error") == "shut_out"

    accounts = log_in("chief").get("/accounts")
    expect accounts.json_at("accounts.0.disabled") == "true"
    expect accounts.json_at("accounts.1.disabled") == "false"
  })
}

test "a start that can't replace the administrator fails, and changes no account" {
  with_server(() => {
    center = open_center()
    admin = center.admin
    _ = center.enter_twice("n1", sheet_json([5, 0, 0]))
    (accounts, results) = (admin.get("/accounts").body, anonymous().get("/results").body)
    expect_refused_start("bob", "a long password", at_fault: "ADMIN_NAME")
    expect_refused_start("chief", "short", at_fault: "ADMIN_PASSWORD")
    expect try_start("admin", "short") is none and admin.get("/accounts").body == accounts

    expect try_start("chief", "chief password") is none and admin.get("/accounts").status() == 401
    expect_refused_start("admin", "admin password", at_fault: "ADMIN_NAME")
    expect try_log_in("chief").status() == 200 and anonymous().get("/results").body == results
  })
}

test "after any two starts, the administrator who was added last is the only one" {
  set_time_limit(5m)
  with_server(() => {
    admin = log_in("admin")
    workers = [hire(admin, "ann", "clerk"), hire(admin, "sue", "supervisor")]
    var administrators: List<TestClient> = [admin]
    for _ in 0..2 {
      name = each("", "admin", "ann", "chief", "boss")
      has_good_password = each(true, false)
      password = if has_good_password { "{name} password" } else { "x" }
      is_used = (workers + administrators).any(it => it.name == name)
      if name == "" or name == administrators[administrators.size - 1].name {
        expect try_start(name, password) is none
      } else if is_used or not has_good_password {
        expect_refused_start(name, password, if is_used { "ADMIN_NAME" } else { "ADMIN_PASSWORD" })
      } else {
        expect try_start(name, password) is none
        administrators.push(log_in(name))
      }

      expect_in_office(workers, administrators)
    }
  })
}

test "a server only starts with a working administrator's name, however it's written" {
  set_time_limit(5m)
  with_server(() => {
    admin = log_in("admin")
    for name in ["dee", "bo@example.com"] { _ = hire(admin, name, "supervisor") }
    expect disable(admin, "dee").status() == 204
    accounts = admin.get("/accounts").body

    password = each("a long password", "short", "password", "")
    name =
      each("Admin", "DEE", "bo@example.com", " ", "two\nlines", "x".repeat(400), "cy@example.com")
    if name == "Admin" {
      expect try_start(name, password) is none
    } else if name != "cy@example.com" {
      expect_refused_start(name, password, at_fault: "ADMIN_NAME")
    } else if password != "a long password" {
      expect_refused_start(name, password, at_fault: "ADMIN_PASSWORD")
    } else {
      for later in [password, ""] { expect try_start(name, later) is none }
      reply = anonymous().post("/login", "name={name}&password=a+long+password", :form)
      expect as_user("cy").with_login(reply).get("/accounts").status() == 200
      return
    }

    expect admin.get("/accounts").body == accounts
  })
}

test "whatever fails during a start, a server that serves has just the new administrator" {
  set_time_limit(5m)
  with_server(() => {
    admin = log_in("admin")
    simulate(() => start(["ADMIN_NAME=chief", "ADMIN_PASSWORD=chief password"]))
    expect_in_office([], [admin, log_in("chief")])
  })
}
