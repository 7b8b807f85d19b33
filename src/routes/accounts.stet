// Accounts, which only an admin creates, and logging in.
import error
import json { Json }
import server/account
import server/http { Anyone, NoLimit, Request, Response, SignedIn, Staff }
import server/members
import server/verbs { Verbs }
import ../roles { Role }
import ../state { database }

pub fn add_routes(edit router: http.Router<Text>) {
  router.write("POST /logout", log_out)
  router.read("GET /accounts", list)
  router.write("POST /accounts/:id/disable", disable)

  // These hash a password, so they get a longer time limit.
  router.with(members.slow, group => {
    group.write("POST /login", log_in)
    group.write("POST /password", change_password)
    group.write("POST /accounts", add)
  })
}

// server/members limits guessing by itself.
fn log_in(_: Anyone<NoLimit>, request: Request) -> Response {
  members.log_in_by_name(request, database)
}

fn log_out(caller: SignedIn<Text>, request: Request) -> Response {
  members.log_out(request, caller, database)
}

data Passwords is Json { old_password: account.Password, new_password: account.Password }

fn change_password(caller: SignedIn<Text>, request: Request, sent: Passwords) -> Response {
  members.new_password(
    request,
    caller,
    sent.old_password,
    sent.new_password,
    database,
    (_, member) => { http.json_of(200, view(member)) },
  )
}

data Account is Json { id: Text, name: Text, role: Role, is_disabled: Bool }
data Accounts is Json { accounts: List<Account> }

fn view(member: members.Member) -> Account {
  role = Role.of_rank(member.role) else panic("every account is made with a role's rank")
  Account { id: member.id, name: member.name, role, is_disabled: member.disabled }
}

fn list(_: Staff<Text>) -> Accounts {
  Accounts { accounts: database.members().list().items.map(view) }
}

data NewAccount is Json { name: Text, password: Text, role: Role }

fn add(admin: Staff<Text>, request: Request, new: NewAccount) -> Response {
  password = members.hash_password(new.password, database)
  database.write(request, admin, (_, tx) => {
    member = members.add_account(edit tx, new.name, password, database)
    members.set_role(edit tx, member.id, new.role.rank, members.as_staff(admin), database)
    http.json_of(201, Account {
      id: member.id,
      name: member.name,
      role: new.role,
      is_disabled: false,
    })
  })
}

// An account is never removed, so that the name on a record always means the same person.
fn disable(admin: Staff<Text>, request: Request, id: Str) -> Response {
  database.write(request, admin, (_, tx) => {
    // The caller is still enabled as this is saved, so the plant always keeps an admin.
    if id == tx.user_id {
      fail error.forbidden("only another admin can disable you", code: "own_account")
    }

    // `as_staff` wouldn't cover another admin.
    members.disable(edit tx, id, members.allowed_by_app(), database)
    http.empty(204)
  })
}
