// Who may do what. A handler names one of these callers as its first parameter.
import json { Json }
import server/http

// `rank` is the role that server/members stores.
pub table Role  | rank: Int {
  clerk         | 0
  supervisor    | 1
  administrator | 2
}

pub Role is Json

pub fn Role.of_rank(rank: Int) -> Role {
  Role.all.first_where(role => role.rank == rank) else panic("every account is given a Role")
}

// main makes the administrator's rank the server's `staff_role`.
pub type Administrator = http.Staff<Text>
