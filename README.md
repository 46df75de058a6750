# Alias Rule Replay Service

An amateur radio club uploads its relays' alias rules and a log of the frames that they received. The service replays the log in the background, and reports each frame's reach, the duplicate transmissions that it caused, and the rules that never fired. Members can watch a replay's progress, download its results as a spreadsheet, and compare two rule sets on one log.

## Running it

    stet build
    tmp/main

It listens on http://127.0.0.1:8080, and keeps its data in data/. The variables `HOST`, `PORT` and `DATA` change those. On a public address, put it behind HTTPS and set `HOSTS` to its names.

## An example
Sign up, which sets a session cookie, and found a club:

```sh
api() { route=$1; shift; curl -sS -b cookies -c cookies "http://127.0.0.1:8080$route" "$@"; }
new_id() { api "$@" | cut -d '"' -f 4; }

api /join --json '{"name": "ann", "password": "a long password"}'
club=/clubs/$(new_id /clubs --json '{"name": "Hilltop"}')
```

Upload a rule set. A relay's `heard_by` is the relays that hear it transmit. A rule repeats a frame that asks for its `alias`, unless that has more than `max_hops` left.

```sh
rules=$(new_id $club/rule-sets --json '{"name": "Usual", "relays": [
  {"name": "HILL", "dupe_window_seconds": 30, "heard_by": ["MILL"],
   "rules": [{"alias": "WIDE", "max_hops": 3}, {"alias": "LOCAL"}]},
  {"name": "MILL", "dupe_window_seconds": 30, "heard_by": ["HILL"],
   "rules": [{"alias": "WIDE"}]}]}')
```

Upload a log as CSV, and replay it. A `path` is aliases with their hops left, as in `LOCAL-1 WIDE-2`, and `heard_by` is the relays that heard the source itself. Both have spaces between their parts.

```sh
log=$(new_id "$club/logs?name=Thursday" --data-binary 'time,source,path,heard_by,content
2027-01-07T09:00:00Z,N0CALL,WIDE-2,HILL,Good morning
2027-01-07T09:00:10Z,N0CALL,WIDE-1,HILL MILL,Good morning')

replay=$club/replays/$(new_id $club/replays --json "{\"rule_set\": \"$rules\", \"log\": \"$log\"}")
echo "Watch it at http://127.0.0.1:8080$replay/page"
sleep 1
api $replay
api $replay/frames.csv
```

Both relays repeat the first frame, and their dupe windows stop the second. HILL's rule for LOCAL never fires.

| Column | What it has |
|-|-|
| `frame` | The frame's position in the uploaded log, from 1. Rows are in order of time |
| `reach` | How many relays repeated it. `repeated_by` names them |
| `duplicates` | How many of those repeats were heard, but only by relays that already had the frame |
| `heard` | How many relays heard it, from its source or from each other |
| `suppressed` | How many relays would have repeated it, but for their dupe window |

## Routes
| Route | What it does |
|-|-|
| `POST /join`, `/login`, `/logout` | Begins or ends a session. The first two take `name` and `password` |
| `POST`, `GET /clubs` | Founds a club, or lists yours |
| `POST`, `GET /clubs/CLUB/members` | Adds a member by `name`, which only the founder may, or lists them |
| `DELETE /clubs/CLUB/members/ID` | Removes a member, or leaves |
| `POST`, `GET /clubs/CLUB/rule-sets`, `/logs`, `/replays` | Adds one, or lists them |
| `GET`, `DELETE` any of those with `/ID` | Shows or removes one. A replay shows its progress and its report |
| `GET REPLAY/page` | A web page that follows its progress |
| `GET REPLAY/events` | Server-sent events, with a `changed` whenever it has moved on |
| `GET REPLAY/frames`, `/frames.csv` | Each frame's results, as JSON or a spreadsheet |
| `GET REPLAY/compare/OTHER_ID` | Both reports, and the frames whose duplicates or repeating relays differ |

A list has `items` and `next`. Pass `next` as `?from=` for the following page, and `?limit=` for up to 500 items. NOTES.md has the limits on uploads.

## What's proved
For any rule set and any frame:
- A relay doesn't repeat a frame whose source and content match one that it repeated within its dupe window, whatever their paths. A replay goes in turns of 500 frames, and this covers the frames of one turn and the earlier ones that were found for it. Finding those is only tested.
- Rewriting a path takes exactly one hop off one alias, and each repeat has exactly one hop less than a copy that its relay heard.
- A frame whose count is zero is never repeated.
- A frame's reach is at most the number of relays in the rule set, and counts no relay twice.
- A club's uploads and results are only opened for one of its members, or by the code that runs replays.

The compiler also checks that replaying a frame uses no clock, random numbers or other outside state.

## What's only tested, or checked as it runs
- That relays do repeat what they should, and the other counts, are tested against a separate plain model. Reading uploads, adding up reports, comparing them and writing the sheet are tested by examples.
- That a replay finishes with the same report after a crash, a power cut or a full disk is tested in simulation.
- That one club's backlog doesn't hold up another's check is tested in simulation, and on the built server with the largest log and rule set.
- Every change is checked against rules about who may alter a club's members, uploads and replays. Every route is tested for leaks between clubs.
- The page's markup and events are tested. Its short script hasn't been run in a browser.
