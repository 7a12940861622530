// The managers' accounts. Only the operator changes who they are, as the server starts.
import json { Json }
import server/http { Staff }
import server/members
import server/verbs { Verbs }
import ./state { database, manager_role }

pub fn add_routes(edit router: http.Router<Text>) { router.read("GET /managers", list) }

data Manager is Json { id: Text, name: Text, disabled: Bool }
data Managers is Json { managers: List<Manager> }

fn list(_: Staff<Text>) -> Managers {
  found = database.members().list().items.filter(member => member.role >= manager_role)
  Managers {
    managers: found.map(members.Member { id, name, disabled, .. } => Manager {
      id,
      name,
      disabled,
    }),
  }
}
