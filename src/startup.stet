// How a start appoints the administrator, before the server takes any request.
import error
import settings
import server/members
import server/rules
import ./access { Role }
import ./state { database }

// If ADMIN_NAME is new, adds that administrator, and disables the earlier ones in the same change.
// It's the only way to shut one out, so a stolen password can't be used to keep the office.
// Fails unless ADMIN_NAME is empty, or ends up as a working administrator's.
pub fn appoint_administrator() {
  name = settings.text("ADMIN_NAME") else ""
  if name != "" and not is_in_office(name) { check_can_appoint(name) }

  rank = Role.administrator.rank
  members.add_admin_from_env_with(
    "ADMIN_NAME",
    "ADMIN_PASSWORD",
    database,
    rank,
    (draft, added) => {
      for member in draft.tx.members.list().items {
        if member.role == rank and member.id != added.id {
          members.disable(edit draft.tx, member.id, members.allowed_by_app(), database)
        }
      }
    },
  )

  // server/members only logs a warning if it can't add them, as when the disk is full.
  if name != "" and not is_in_office(name) {
    fail error.new(500, "the administrator that ADMIN_NAME names couldn't be saved")
  }
}

fn is_in_office(name: Str) -> Bool {
  database.members().by_name(name) is some(member)
    and member.role == Role.administrator.rank
    and not member.disabled
}

// Tries the name and the password without saving them, so as to say which is at fault.
fn check_can_appoint(name: Str) {
  database.change(rules.no_caller(), (_, tx) => {
    tx.rollback()
    _ = members.add_account(edit tx, name, members.no_password(), database)
  }) catch error.Error { status: 400 | 409, .. } {
    fail settings.invalid(
      "ADMIN_NAME",
      "it has to be a working administrator's, or a valid name that no account has",
    )
  }

  password =
    settings.secret("ADMIN_PASSWORD") else fail settings.invalid("ADMIN_PASSWORD", "it isn't set")
  _ = members.hash_password(
    password.expose(),
    database,
  ) catch error.Error { status: 400, reason, .. } {
    fail settings.invalid("ADMIN_PASSWORD", reason)
  }
}
