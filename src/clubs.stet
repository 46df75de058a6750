// The routes for clubs and their members.
import error
import json { Json }
import server/http { Created, Reply, Request, Response, SignedIn }
import server/private_rows { Private }
import server/saved_state
import server/verbs { Verbs }
import ./access
import ./paging { Listing, Wanted }
import ./state { Club, Name, Role, database }

const max_clubs_owned = 20

pub fn add_routes(edit router: http.Router<Text>) {
  router.write("POST /clubs", create)
  router.read("GET /clubs", list)
  router.write("POST /clubs/:club/members", add_member)
  router.read("GET /clubs/:club/members", list_members)
  router.write("DELETE /clubs/:club/members/:id", remove_member)
}

data Named is Json { name: Name }
data ClubView is Json { id: Text, name: Text, role: Role }
data MemberView is Json { id: Text, name: Text, role: Role }

fn create(caller: SignedIn<Text>, request: Request, new: Named) -> Response {
  database.write(request, caller, (state, tx) => {
    if state.roles.count_by(it => it.owner, tx.user_id) >= max_clubs_owned {
      fail error.conflict("you can own at most {max_clubs_owned} clubs", code: "quota")
    }

    id = tx.new_id()
    state.clubs.insert(id, Private(id, Club { name: new.name }))
    state.roles.insert((tx.user_id, id), :owner)
    Created(ClubView { id, name: new.name, role: :owner }).respond()
  })
}

fn list(caller: SignedIn<Text>, request: Request, wanted: Wanted) -> Listing<ClubView> {
  database.read(request, state => {
    roles = state.roles.all().under(caller.id)
    paging.listing(roles.page(wanted.from, wanted.limit, ((_, id), role) => {
      stored = state.clubs.get(id) else panic("a club is never removed")
      ClubView { id, name: access.viewer_for(state, caller, id).open(stored).name, role }
    }))
  })
}

fn add_member(caller: SignedIn<Text>, request: Request, club: Str, new: Named) -> Response {
  database.write(request, caller, (state, tx) => {
    access.require_owner(state, tx, club)
    member = tx.members.by_name(new.name) else fail no_such_user(new.name)
    if state.roles.has((member.id, club)) {
      fail error.conflict("they're already a member", code: "already_member")
    }

    state.roles.insert((member.id, club), :member)
    Created(MemberView { id: member.id, name: member.name, role: :member }).respond()
  })
}

// An account from before such names were refused may have an @. This doesn't say whether one does.
fn no_such_user(name: Str) -> error.Error {
  if not name.has('@') {
    return error.new(422, "nobody has that name", code: "no_such_user")
  }

  error.new(
    422,
    "an account named by an email address can't be added, so they should sign up under another name",
    code: "no_such_user",
  )
}

fn list_members(
  caller: SignedIn<Text>,
  request: Request,
  club: Str,
  wanted: Wanted,
) -> Listing<MemberView> {
  // The accounts are read last, so that they include everyone who has a role.
  (snapshot, accounts) = (database.state(), database.members())
  saved_state.read(request, snapshot, state => {
    viewer = access.viewer_for(state, caller, club)
    roles = state.roles.all_with_key(it => it.club, viewer.club())
    paging.listing(roles.page(wanted.from, wanted.limit, ((id, _), role) => {
      account = accounts.get(id) else panic("an account is never removed")
      MemberView { id, name: account.name, role }
    }))
  })
}

fn remove_member(caller: SignedIn<Text>, request: Request, club: Str, id: Str) -> Response {
  database.write(request, caller, (state, tx) => {
    access.require_may_remove(state, tx, club, id)
    if error.found(state.roles.get((id, club))) is :owner {
      fail error.conflict("a club's owner can't leave it", code: "is_owner")
    }

    state.roles.remove((id, club))
    tx.withhold_stored_responses(id)
    http.empty(204)
  })
}
