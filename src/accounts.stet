// The team's accounts. Nobody can join by themselves, because every member can read the drafts.
import error
import json { Json }
import server/account
import server/http { Anyone, NoLimit, Request, Response, SignedIn, Staff }
import server/members
import server/verbs { Verbs }
import ./access
import ./state { database }

pub fn add_routes(edit router: http.Router<Text>) {
  router.write("POST /logout", log_out)
  router.read("GET /members", list)
  router.write("DELETE /members/:id", remove)

  // These hash a password, so they get a longer time limit.
  router.with(members.slow, group => {
    group.write("POST /login", log_in)
    group.write("POST /password", change_password)
    group.write("POST /members", add)
  })
}

// server/members limits the rate of logins itself.
fn log_in(_: Anyone<NoLimit>, request: Request) -> Response {
  members.log_in_by_name(request, database)
}

fn log_out(caller: SignedIn<Text>, request: Request) -> Response {
  members.log_out(request, caller, database)
}

data PasswordChange is Json { password: account.Password, new_password: account.Password }

fn change_password(caller: SignedIn<Text>, request: Request, change: PasswordChange) -> Response {
  members.new_password(
    request,
    caller,
    change.password,
    change.new_password,
    database,
    (_, member) => http.json_of(200, view(member)),
  )
}

type Role = volunteer | editor
data NewMember is Json { name: Text, password: Text, role: Role }
data MemberView is Json { id: Text, name: Text, role: Role }
data MemberList is Json { members: List<MemberView> }

fn view(member: members.Member) -> MemberView {
  role: Role = if member.role >= access.editor_role { :editor } else { :volunteer }
  MemberView { id: member.id, name: member.name, role }
}

fn list(_: Staff<Text>) -> MemberList {
  MemberList { members: database.members().list().items.map(view) }
}

fn add(editor: Staff<Text>, request: Request, new: NewMember) -> Response {
  password = members.hash_password(new.password, database)
  database.write(request, editor, (_, tx) => {
    member = members.add_account(edit tx, new.name, password, database)
    if new.role is :editor {
      members.set_role(edit tx, member.id, access.editor_role, members.as_staff(editor), database)
    }

    http.json_of(201, MemberView { id: member.id, name: member.name, role: new.role })
  })
}

// An editor may remove anyone but themselves, so the paper always has an editor. A member's
// articles belong to the paper, and stay.
fn remove(editor: Staff<Text>, request: Request, id: Str) -> Response {
  database.write(request, editor, (_, tx) => {
    if id == tx.user_id {
      fail error.conflict("ask another editor to remove you", code: "is_self")
    }

    _ = error.found(tx.members.get(id))
    members.remove_account(edit tx, id, members.allowed_by_app(), database)
    http.empty(204)
  })
}
