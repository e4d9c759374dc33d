// Adding accounts, logging in and out, and changing a password.
import server/scenarios { anonymous, as_user }
import ../access { Role }
import ./center {
  account_json, change_password, enter, hire, log_in, move_to, open_center, sheet_json, try_log_in,
  with_server,
}

with scenarios

test "only an administrator adds accounts, and only for clerks and supervisors" {
  with_server(() => {
    admin = log_in("admin")
    for worker in [hire(admin, "ann", "clerk"), hire(admin, "sue", "supervisor")] {
      expect worker.post("/accounts", account_json("eve", "clerk")).status() == 403
    }

    expect anonymous().post("/accounts", account_json("eve", "clerk")).status() == 401
    expect admin.post("/accounts", account_json("eve", "administrator")).status() == 400
    expect admin.post("/accounts", account_json("Ann", "clerk")).status() == 409

    listed = admin.get("/accounts")
    expect listed.int_at("accounts.size") == 3
    expect listed.text_at("accounts.2.role") == "supervisor"
  })
}

test "a login and the refusal of a role both name roles rightly" {
  with_server(() => {
    admin = open_center().admin
    for (name, role) in [("ann", "clerk"), ("sue", "supervisor"), ("admin", "administrator")] {
      reply = try_log_in(name)
      expect reply.text_at("role") == role
      expect as_user(name).with_login(reply).post("/logout", "").status() == 204
    }

    for reply in [
      move_to(admin, "ann", "boss"),
      admin.post("/accounts", account_json("eve", "boss")),
    ] {
      expect reply.status() == 400 and not reply.body.contains("administrator")
    }
  })
}

test "every reply that shows an account shows it as the list does" {
  with_server(() => {
    admin = log_in("admin")
    role = each("clerk", "supervisor")
    added = admin.post("/accounts", account_json("ann", role))
    listed = admin.get("/accounts").json_at("accounts.1")
    expect added.body == listed and move_to(admin, "ann", role).body == listed

    for reply in [
      try_log_in("ann"),
      change_password(log_in("ann"), "ann password", "only ann knows"),
    ] {
      expect reply.body == listed.replace("}", ",\"token\":{reply.json_at("token")}}")
    }
  })
}

test "a refusal offers just the roles that the route would take" {
  with_server(() => {
    admin = open_center().admin
    is_move = each(true, false)
    roles = Role.all.map(role => role.name)
    replies = (roles + ["boss", "Clerk", ""]).map(role => {
      if is_move {
        move_to(admin, "ann", role)
      } else {
        admin.post("/accounts", account_json("a-{role}", role))
      }
    })

    for refusal in replies.filter(reply => reply.status() == 400) {
      for at, role in roles {
        expect refusal.text_at("message").contains(role) == (replies[at].status() < 300)
      }
    }
  })
}

test "logging out ends that session, and not the clerk's others" {
  with_server(() => {
    center = open_center()
    other_desk = log_in("ann")
    expect center.ann.post("/logout", "").status() == 204
    expect enter(center.ann, "n1", sheet_json([5, 0, 0])).status() == 401
    expect enter(other_desk, "n1", sheet_json([5, 0, 0])).status() == 201
  })
}

test "a worker replaces the password that the administrator chose" {
  with_server(() => {
    ann = hire(log_in("admin"), "ann", "clerk")
    expect change_password(ann, "ann password", "only ann knows").status() == 200
    expect anonymous().post("/login", "name=ann&password=ann+password", :form).status() == 401
    expect anonymous().post("/login", "name=ann&password=only+ann+knows", :form).status() == 200
  })
}
