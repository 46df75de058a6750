// A replay's web page, and the events that keep it up to date.
import error
import markup
import server/http { Anyone, Request, Response, SignedIn }
import server/page
import server/updates
import server/verbs { Verbs }
import ./access { Viewer }
import ./network { Subject }
import ./relay_report { Count, RelayRow }
import ./replays { ReplayView }
import ./report { UnfiredRule }
import ./state { State, database }

const script: Literal = embed "replay_page.js"

pub fn add_routes(edit router: http.Router<Text>) {
  router.read("GET /clubs/:club/replays/:id/page", show)
  router.stream("GET /clubs/:club/replays/:id/events", watch)
  router.read("GET /replay.js", (_: Anyone) => http.asset("text/javascript", script))
}

// Makes the response for every failure. Someone who opens a replay's page without being signed in
// gets a form to log in with.
pub fn errors(request: Request, failure: error.Error) -> Response {
  if failure.status != 401 or not request.path.ends_with("/page") {
    return http.coded_errors(request, failure)
  }

  page.html(401, document("""
    <h1>Log in to see this replay</h1>
    <form method="post" action="/login">
      <p><label>Name <input name="name" autocomplete="username" required></label></p>
      <p><label>Password <input name="password" type="password" required></label></p>
      <button>Log in</button>
    </form>
    """))
}

// Sends `changed` at once, and again whenever the replay has done more frames.
fn watch(caller: SignedIn<Text>, edit out: http.Stream, club: Str, id: Str, request: Request) {
  updates.notify_on_change(request, caller.id, edit out, () => {
    state = database.state()
    some(access.viewer_for(state, caller, club).replay(state, id).frames_done())
  })
}

fn show(caller: SignedIn<Text>, request: Request, club: Str, id: Str) -> Response {
  body = database.read(request, state => content(state, access.viewer_for(state, caller, club), id))
  page.html(200, document(body))
}

fn content(state: State, viewer: Viewer, id: Str) -> Html {
  view = replays.view(state, viewer, id)
  unfired = view.unfired_rules else return progress(view, "")
  relays = relay_report.rows_if_kept(state, viewer, id)
  progress(view, findings(relays, view.unknown_relays else [], unfired))
}

fn progress(view: ReplayView, ending: Html) -> Html {
  (summary, totals) = (view.summary.value, view.totals)
  """
    <main data-status="{summary.status}">
      <h1>Replay of {view.log_name} with {view.rule_set_name}</h1>
      <progress aria-label="Frames done" max="{summary.frames}" value="{summary.frames_done}"></progress>
      <p>{summary.frames_done.with_commas()} of {summary.frames.with_commas()} frames, {summary.status.name}</p>
      <table>
        <tr><th>Repeats</th><td>{totals.repeats.with_commas()}</td></tr>
        <tr><th>Duplicate transmissions</th><td>{totals.duplicates.with_commas()}</td></tr>
        <tr><th>Stopped by a dupe window</th><td>{totals.suppressed.with_commas()}</td></tr>
        <tr><th>Frames that no relay repeated</th><td>{totals.unrepeated_frames.with_commas()}</td></tr>
        <tr><th>Frames that no relay heard</th><td>{totals.unheard_frames.with_commas()}</td></tr>
      </table>
      {ending}
    </main>
    """
}

fn findings(relays: List<RelayRow>?, unknown: [Text], unfired: [UnfiredRule]) -> Html {
  var items = List<Html>()
  for it in unfired {
    items.push("<li>{it.relay}, rule {it.rule}: {label(it.subject.value)}</li>")
  }

  listed: Html = if items.is_empty() { "<p>Every rule fired.</p>" } else { "<ul>{items}</ul>" }
  """
    <p><a href="frames.csv">Download each frame's results</a></p>
    <h2>By relay</h2>
    {by_relay(relays)}{unknown_relays(unknown)}
    <h2>Rules that never fired</h2>
    {listed}
    """
}

fn unknown_relays(names: [Text]) -> Html {
  if names.is_empty() { return "" }

  var items = List<Html>()
  for name in names { items.push("<li>{name}</li>") }
  "<h2>Relays in the log that the rule set lacks</h2><ul>{items}</ul>"
}

fn label(subject: Subject) -> Text {
  if subject.source is some(station) { return "from {station}" }
  subject.alias else panic("a rule names a station or an alias")
}

fn by_relay(relays: List<RelayRow>?) -> Html {
  rows = relays
    else return "<p>This replay is too old to have figures by relay. Replay it again to see them.</p>"

  lines = rows.sorted_by(row => (-row.duplicates, row.relay[..])).map(row => relay_line(row))
  """
    <table>
      <thead><tr><th>Relay</th><th>Heard</th><th>Repeats</th><th>Duplicates</th><th>Suppressed</th></tr></thead>
      <tbody>{lines}</tbody>
    </table>
    <p><a href="relays.csv">Download each relay's figures</a></p>
    """
}

fn relay_line(row: RelayRow) -> Html {
  var cells = List<Html>()
  for count in Count.all { cells.push("<td>{row.count(count).with_commas()}</td>") }
  "<tr><th>{row.relay}</th>{cells}</tr>"
}

fn document(body: Html) -> Html {
  """
    <!doctype html>
    <html lang="en">
    <meta charset="utf-8">
    <meta name="viewport" content="width=device-width, initial-scale=1">
    <title>Replay</title>
    <style>
      body \{ font: 1rem/1.5 system-ui, sans-serif; max-width: 40rem; margin: 2rem auto; padding: 0 1rem }
      progress, table \{ width: 100% }
      th \{ text-align: left; font-weight: normal }
      td, th + th \{ text-align: right; font-variant-numeric: tabular-nums }
    </style>
    <script type="module" src="/replay.js"></script>
    {body}
    <p role="alert"></p>
    </html>
    """
}
