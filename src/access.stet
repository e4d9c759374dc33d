// Who may do what. A handler names one of these callers as its first parameter.
import error
import json { Json }
import server/http
import server/saved_state { Tx }
import server/verbs
import ./station { Act }

// `rank` is the role that server/members stores.
pub table Role  | rank: Int {
  clerk         | 0
  supervisor    | 1
  administrator | 2
}

pub Role is Json

pub fn Role.of_rank(rank: Int) -> Role {
  Role.all.first_where(role => role.rank == rank) else panic("every account is given a Role")
}

pub fn may_post(rank: Int, act: Act) -> Bool {
  match act {
    :entry(_) => rank == Role.clerk.rank
    :recount(_) | :annulment(_) => rank == Role.supervisor.rank
    :set_aside_of(_) | :set_aside => rank == Role.administrator.rank
  }
}

pub fn is_disabled(tx: Tx, id: Str) -> Bool {
  tx.members.get(id) is some(member) and member.disabled
}

// main makes the administrator's rank the server's `staff_role`.
pub type Administrator = http.Staff<Text>

// An administrator isn't one, since they make the clerks' accounts, and a supervisor can see what a
// second entry has to say.
pub check Supervisor { pub caller: http.SignedIn<Text> }

pub Supervisor is verbs.Caller<Text> {
  checks = ["supervisor"]
  role = Role.supervisor.rank
  fn admit(take by: http.SignedIn<Text>, _given: (), edit _tx: verbs.NoDatabase) -> Supervisor {
    if by.role != Role.supervisor.rank { fail error.forbidden("Only a supervisor can do that.") }
    Supervisor { caller: by }
  }
}

// A higher rank doesn't include this one, since those who oversee the clerks can see their entries.
pub check Clerk { pub caller: http.SignedIn<Text> }

pub Clerk is verbs.Caller<Text> {
  checks = ["clerk"]
  fn admit(take by: http.SignedIn<Text>, _given: (), edit _tx: verbs.NoDatabase) -> Clerk {
    check_is_clerk(by.role)
    Clerk { caller: by }
  }
}

// server/members only refuses a write that's under way if its author's role has been lowered.
pub fn check_is_still_clerk(tx: Tx) {
  check_is_clerk(tx.members.get(tx.user_id)?.role else panic("an account is never removed"))
}

fn check_is_clerk(rank: Int) {
  if rank != Role.clerk.rank { fail error.forbidden("Only a clerk can enter a sheet.") }
}
