// Logging in, and the salespeople's accounts, which a manager makes. Nobody signs up by themselves.
import json { Json }
import server/account
import server/http { Anyone, NoLimit, Request, Response, SignedIn, Staff }
import server/members
import server/verbs { Verbs }
import ./commit_lock
import ./state { database, manager_role }

pub fn add_routes(edit router: http.Router<Text>) {
  router.write("POST /logout", log_out)
  router.read("GET /salespeople", list)
  router.write("POST /salespeople/:id/disable", disable)

  // These hash a password, so they get a longer time limit.
  router.with(members.slow, group => {
    group.with(http.Options { time_limit: commit_lock.time_limit }, patient => {
      patient.write("POST /login", log_in)
    })

    group.write("PUT /me/password", change_password)
    group.write("POST /salespeople", add)
    group.write("PUT /salespeople/:id/password", reset_password)
  })
}

// server/members limits the rate of logins itself.
fn log_in(_: Anyone<NoLimit>, request: Request) -> Response {
  commit_lock.give_way(() => members.log_in_by_name(request, database))
}

fn log_out(caller: SignedIn<Text>, request: Request) -> Response {
  members.log_out(request, caller, database)
}

data PasswordChange is Json { old_password: account.Password, password: account.Password }

fn change_password(caller: SignedIn<Text>, request: Request, form: PasswordChange) -> Response {
  members.new_password(request, caller, form.old_password, form.password, database, (_, member) => {
    member.to_response()
  })
}

data Salesperson is Json { id: Text, name: Text, disabled: Bool }
data Salespeople is Json { salespeople: List<Salesperson> }

fn list(_: Staff<Text>) -> Salespeople {
  found = database.members().list().items.filter(member => member.role < manager_role)
  Salespeople {
    salespeople: found.map(members.Member { id, name, disabled, .. } => {
      Salesperson { id, name, disabled }
    }),
  }
}

data NewSalesperson is Json { name: Text, password: Text }

fn add(caller: Staff<Text>, request: Request, form: NewSalesperson) -> Response {
  password = members.hash_password(form.password, database)
  database.write(request, caller, (_, tx) => {
    member = members.add_account(edit tx, form.name, password, database)
    http.json_of(201, Salesperson { id: member.id, name: member.name, disabled: false })
  })
}

fn disable(caller: Staff<Text>, request: Request, id: Str) -> Response {
  database.write(request, caller, (_, tx) => {
    members.disable(edit tx, id, members.as_staff(caller), database)
    http.empty(204)
  })
}

data NewPassword is Json { password: Text }

// This also lets a disabled salesperson back in.
fn reset_password(caller: Staff<Text>, request: Request, id: Str, form: NewPassword) -> Response {
  password = members.hash_password(form.password, database)
  database.write(request, caller, (_, tx) => {
    members.set_password(edit tx, id, password, members.as_staff(caller), database)
    members.enable(edit tx, id, members.as_staff(caller), database)
    http.empty(204)
  })
}
