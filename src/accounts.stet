// The accounts of the results center's workers. Observers need none.
//
// Nobody can sign up, or one person could enter a sheet as two clerks. A worker who is moved to
// another role keeps their id, which is how a station tells its clerks apart.
import error
import json { Json }
import server/account { Password }
import server/http { Anyone, Created, NoLimit, Reply, Request, Response, SignedIn }
import server/members { Member }
import server/verbs { Verbs }
import ./access { Administrator, Role }
import ./state { database }

pub fn add_routes(edit router: http.Router<Text>) {
  router.read("GET /accounts", list)
  router.write("POST /accounts/:id/role", move_worker)
  router.write("POST /logout", log_out)

  // This waits until all of a clerk's entries are set aside, and they may have entered every
  // station.
  router.with(http.Options { time_limit: 10m }, group => {
    group.write("POST /accounts/:id/disable", disable)
  })

  // These hash a password, so they get a longer time limit.
  router.with(members.slow, group => {
    group.write("POST /accounts", add)
    group.write("POST /login", log_in)
    group.write("POST /password", change_password)
  })
}

pub fn name_of(id: Str) -> Text {
  database.members().get(id)?.name else panic("an account is never removed")
}

data Account is Json { id: Text, name: Text, role: Role, disabled: Bool }
data Accounts is Json { accounts: List<Account> }

fn Account.of(member: Member) -> Account {
  role = Role.of_rank(member.role)
  Account { id: member.id, name: member.name, role, disabled: member.disabled }
}

fn list(_: Administrator) -> Accounts {
  Accounts { accounts: database.members().list().items.map(member => Account.of(member)) }
}

// The roles that a request may give an account.
table WorkerRole | as_role: Role {
  clerk          | :clerk
  supervisor     | :supervisor
}

data NewAccount is Json { name: Text, password: Text, role: WorkerRole }

fn add(caller: Administrator, request: Request, new: NewAccount) -> Response {
  role = new.role.as_role
  password = members.hash_password(new.password, database)
  database.write(request, caller, (_, tx) => {
    member = members.add_account(edit tx, new.name, password, database)
    members.set_role(edit tx, member.id, role.rank, members.as_staff(caller), database)
    Created(Account { id: member.id, name: member.name, role, disabled: false }).respond()
  })
}

data NewRole is Json { role: WorkerRole }

fn move_worker(caller: Administrator, request: Request, id: Str, new: NewRole) -> Response {
  database.write(request, caller, (_, tx) => {
    account = Account.of(error.found(tx.members.get(id)))
    moved = account.moved_to(new.role.as_role)
    if moved.role != account.role {
      members.set_role(edit tx, id, moved.role.rank, members.as_staff(caller), database)
    }

    http.json_of(200, moved)
  })
}

fn Account.moved_to(self, role: Role) -> Account {
  claim succeeds == (@role is not :administrator and not @disabled)
  claim if succeeds {
    result.role == role and result.id == @id and result.name == @name and not result.disabled
  }

  if @role is :administrator { fail error.forbidden("An administrator can't be moved.") }
  if @disabled {
    fail error.conflict("The account is disabled.", code: "account_disabled")
  }

  Account { ..self, role }
}

// An account is never removed, because the record of the count names it. The clerk is shut out
// first, in a change that's small however much they've entered. If the rest is cut short, disabling
// them again finishes it, even under the same idempotency key, since a repeat only skips the write.
fn disable(caller: Administrator, request: Request, id: Str) -> Response {
  response = database.write(request, caller, (_, tx) => {
    members.disable(edit tx, id, members.as_staff(caller), database)
    http.empty(204)
  })

  loop {
    is_done =
      database.change(caller, (state, tx) => state.set_aside_some_entries(id, tx.user_id, tx.now))
    if is_done { return response }
  }
}

// server/members limits guesses itself.
fn log_in(_: Anyone<NoLimit>, request: Request) -> Response {
  login = members.login_in(request, "name")
  members.log_in(request, login, database, (_, member) => http.json_of(200, Account.of(member)))
}

fn log_out(caller: SignedIn<Text>, request: Request) -> Response {
  members.log_out(request, caller, database)
}

data NewPassword is Json { old_password: Password, new_password: Password }

fn change_password(caller: SignedIn<Text>, request: Request, sent: NewPassword) -> Response {
  members.new_password(
    request,
    caller,
    sent.old_password,
    sent.new_password,
    database,
    (_, member) => { http.json_of(200, Account.of(member)) },
  )
}
