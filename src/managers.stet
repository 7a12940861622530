// The managers' accounts. Only the operator changes who they are, as the server starts.
import json { Json }
import settings
import server/http { Staff }
import server/members { Member, Members }
import server/rules
import server/verbs { Verbs }
import ./state { database, manager_role }

pub fn add_routes(edit router: http.Router<Text>) { router.read("GET /managers", list) }

data Manager is Json { id: Text, name: Text, disabled: Bool }
data Managers is Json { managers: List<Manager> }

fn list(_: Staff<Text>) -> Managers {
  Managers {
    managers: all_in(database.members())
      .map(Member { id, name, disabled, .. } => { Manager { id, name, disabled } }),
  }
}

fn all_in(accounts: Members) -> List<Member> {
  accounts.list().items.filter(member => member.role >= manager_role)
}

// This is for good, since a route reaches only accounts below its caller's role, and a start adds a
// name only once.
pub fn shut_out(name: Str) {
  database.change(rules.no_caller(), (_, tx) => {
    leaver = tx.members.by_name(name) else fail not_a_manager(name)
    if leaver.role < manager_role { fail not_a_manager(name) }
    if not all_in(tx.members).any(other => other.id != leaver.id and not other.disabled) {
      fail settings.invalid("SHUT_OUT_MANAGER", "no manager would be left without {name}")
    }

    tx.allow_when_full()
    members.disable(edit tx, leaver.id, members.allowed_by_app(), database)
  })
}

fn not_a_manager(name: Str) -> settings.Invalid {
  settings.invalid("SHUT_OUT_MANAGER", "{name} isn't a manager's name")
}
