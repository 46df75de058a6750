// The routes for a club's rule sets. One can't be edited, so a replay's rules never change.
import error
import json { Json }
import server/http { Created, Reply, Request, Response, SignedIn }
import server/private_rows { Private }
import server/verbs { Verbs }
import ./access
import ./network { Description }
import ./paging { Listing, Wanted }
import ./quotas
import ./replays
import ./state { Name, RuleSet, database }

pub fn add_routes(edit router: http.Router<Text>) {
  router.with(http.Options { max_body: 4 << 20 }, group => {
    group.write("POST /clubs/:club/rule-sets", create)
  })

  router.read("GET /clubs/:club/rule-sets", list)
  router.read("GET /clubs/:club/rule-sets/:id", show)
  router.write("DELETE /clubs/:club/rule-sets/:id", delete)
}

// `show` responds with this too, so a member can fetch a rule set, change it and upload that.
data RuleSetBody is Json { name: Name, relays: List<Description> }
data RuleSetSummary is Json { id: Text, name: Text, relays: Int }

fn summary(id: Str, rule_set: RuleSet) -> RuleSetSummary {
  RuleSetSummary { id, name: rule_set.name, relays: rule_set.relays.size }
}

fn create(caller: SignedIn<Text>, request: Request, club: Str, new: RuleSetBody) -> Response {
  rule_set = request.compute(() => RuleSet { name: new.name, relays: network.build(new.relays) })
  database.write(request, caller, (state, tx) => {
    viewer = access.writer_for(state, tx, club)
    quotas.require_room_for_rule_set(state, viewer)
    id = tx.new_id()
    state.rule_sets.insert(viewer.key(id), Private(viewer.club(), rule_set))
    Created(summary(id, rule_set)).respond()
  })
}

fn list(
  caller: SignedIn<Text>,
  request: Request,
  club: Str,
  wanted: Wanted,
) -> Listing<RuleSetSummary> {
  database.read(request, state => {
    viewer = access.viewer_for(state, caller, club)
    rows = state.rule_sets.all().under(viewer.club())
    paging.listing(rows.page(wanted.from, wanted.limit, ((_, id), stored) => {
      summary(id, viewer.open(stored))
    }))
  })
}

fn show(caller: SignedIn<Text>, request: Request, club: Str, id: Str) -> RuleSetBody {
  database.read(request, state => {
    rule_set = access.viewer_for(state, caller, club).rule_set(state, id)
    RuleSetBody { name: rule_set.name, relays: network.describe(rule_set.relays) }
  })
}

fn delete(caller: SignedIn<Text>, request: Request, club: Str, id: Str) -> Response {
  database.write(request, caller, (state, tx) => {
    key = access.writer_for(state, tx, club).key(id)
    if not state.rule_sets.has(key) { fail error.not_found() }
    if state.replays.count_by(it => it.rule_set, key) > 0 { fail replays.in_use() }
    state.rule_sets.remove(key)
    http.empty(204)
  })
}
