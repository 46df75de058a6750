// The routes for a finished replay's figures by relay, which are its shares, in order of name.
import csv
import error
import format { Flat }
import json { Json }
import server/http { Request, Response, SignedIn }
import server/sheets
import server/verbs { Verbs }
import ./access { Viewer }
import ./network { Relay, Subject }
import ./paging { Listing, Wanted }
import ./results
import ./shares { Share }
import ./state { State, database }

pub fn add_routes(edit router: http.Router<Text>) {
  router.read("GET /clubs/:club/replays/:id/relays", list)
  router.read("GET /clubs/:club/replays/:id/relays.csv", download)
}

// `rule` is its position among the relay's rules, from 1.
pub data RuleRow { rule: Int, subject: Flat<Subject>, fired: Int }

pub data RelayRow {
  relay: Text,
  heard: Int,
  repeats: Int,
  duplicates: Int,
  suppressed: Int,
  rules: List<RuleRow>,
}

pub RelayRow is Json

// Whether this row is that relay's, and gives its share.
pub spec fn RelayRow.shows(self, relay: Relay, share: Share) -> Bool {
  @relay == relay.name
    and (@heard, @repeats, @duplicates, @suppressed)
      == (share.heard, share.repeats, share.duplicates, share.suppressed)
    and @rules.size == relay.rules.size
    and every at, it in @rules {
      it.rule == at + 1
        and it.subject.value.is_of(relay.rules[at])
        and share.fired.get(at) == it.fired
    }
}

// Whether the replay has finished, and these rows give each of its relays' saved shares.
pub spec fn are_rows_of(found: [RelayRow], state: State, club: Str, id: Str) -> Bool {
  state.replay_at(club, id) is some(replay)
    and replay.is_finished()
    and state.relays_at(club, replay.rule_set) is some(relays)
    and state.shares_at(club, id) is some(saved)
    and found.size == relays.size <= saved.size
    and every at, row in found { row.shows(relays[at], saved[at]) }
}

// Returns none for a replay that was started before shares were kept.
pub fn rows_if_kept(state: State, viewer: Viewer, id: Str) -> List<RelayRow>? {
  claim if succeeds {
    match result {
      some(found) => are_rows_of(found, state, viewer.club(), id)
      none => state.shares_at(viewer.club(), id) is none
    }
  }

  replay = results.finished_replay(state, viewer, id)
  saved = try viewer.shares(state, id)
  relays = viewer.rule_set(state, replay.rule_set).relays
  List.filled_by(relays.size, at => view(relays[at], saved[at]))
}

pub fn rows(state: State, viewer: Viewer, id: Str) -> List<RelayRow> {
  claim if succeeds { are_rows_of(result, state, viewer.club(), id) }

  rows_if_kept(state, viewer, id) else fail error.conflict(
    "the replay is too old to have figures by relay, so replay it again",
    code: "replay_again",
  )
}

fn view(relay: Relay, share: Share) -> RelayRow {
  claim result.shows(relay, share)

  RelayRow {
    relay: relay.name,
    heard: share.heard,
    repeats: share.repeats,
    duplicates: share.duplicates,
    suppressed: share.suppressed,
    rules: List.filled_by(relay.rules.size, at => {
      RuleRow { rule: at + 1, subject: Flat(relay.rules[at].subject()), fired: share.fired[at] }
    }),
  }
}

fn list(
  caller: SignedIn<Text>,
  request: Request,
  club: Str,
  id: Str,
  wanted: Wanted,
) -> Listing<RelayRow> {
  database.read(request, state => {
    wanted.page_of(rows(state, access.viewer_for(state, caller, club), id))
  })
}

fn download(caller: SignedIn<Text>, request: Request, club: Str, id: Str) -> Response {
  found = database.read(request, state => rows(state, access.viewer_for(state, caller, club), id))
  var sheet = sheet_with_header(Count.all.map(count => "{count.name}"))
  for row in found {
    sheet.write_cell(row.relay)
    for count in Count.all { sheet.write_cell("{row.count(count)}") }
    sheet.end_row()
  }

  sheets.download("relays.csv", sheet)
}

// The four counts, in the order of their columns.
pub type Count = heard | repeats | duplicates | suppressed

pub fn RelayRow.count(self, count: Count) -> Int {
  match count {
    :heard => @heard
    :repeats => @repeats
    :duplicates => @duplicates
    :suppressed => @suppressed
  }
}

// Begins a sheet whose first column is a relay's name, and whose others are these numbers.
pub fn sheet_with_header(numbers: [Text]) -> csv.Writer {
  var sheet = csv.Writer.for_people(',', [:words])
  sheet.write_cell("relay")
  for name in numbers { sheet.write_cell(name) }
  sheet.end_row()
  sheet
}
