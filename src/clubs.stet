// The routes for clubs.
import json { Json }
import server/http { Created, Reply, Request, Response, SignedIn }
import server/private_rows { Private }
import server/verbs { Verbs }
import ./state { Club, Name, database }

pub fn add_routes(edit router: http.Router<Text>) { router.write("POST /clubs", create) }

data NewClub is Json { name: Name }
data ClubView is Json { id: Text, name: Text }

fn create(caller: SignedIn<Text>, request: Request, new: NewClub) -> Response {
  database.write(request, caller, (state, tx) => {
    id = tx.new_id()
    state.clubs.insert(id, Private(id, Club { name: new.name }))
    Created(ClubView { id, name: new.name }).respond()
  })
}
