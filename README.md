# Alias Rule Replay Service

An amateur radio club uploads its relays' alias rules and a log of the frames that they received. The service replays the log in the background, and reports each frame's reach, the duplicate transmissions that it caused, each relay's share of those, and the rules that never fired. Members can watch a replay's progress, download its results as a spreadsheet, and compare two rule sets on one log, down to which relay would stop hearing which frame.

## Running it

    stet build
    tmp/main

It listens on http://127.0.0.1:8080, and keeps its data in data/. The variables `HOST`, `PORT` and `DATA` change those. Give it 2 GB of memory if clubs upload the largest logs.

For a public address such as `radio.example`, start it like this:

    HOSTS=radio.example STET_BEHIND_PROXY=https tmp/main

Then run a proxy on the same machine, which serves https://radio.example and passes each request to http://127.0.0.1:8080. It has to keep the `Host` header and add the caller's address to `X-Forwarded-For`. Let it take uploads of 32 MiB, wait minutes for a reply, and pass events on as they come.

`STET_BEHIND_PROXY=https` tells the server that the proxy encrypts, and marks its session cookies as for HTTPS only. With `HOSTS` alone it refuses to start, so as not to send them unencrypted.

## An example
Sign up, which sets a session cookie, and found a club:

```sh
api() { route=$1; shift; curl -sS -b cookies -c cookies "http://127.0.0.1:8080$route" "$@"; }
new_id() { api "$@" | cut -d '"' -f 4; }

api /join --json '{"name": "ann", "password": "a long password"}'
club=/clubs/$(new_id /clubs --json '{"name": "Hilltop"}')
```

A person's name can't have an `@`, since the service can't check whose email address it is. Signing up with one gets 400 `bad_name`. An older account with such a name keeps its login and its clubs. But unless the name starts with the `@`, no owner can add it to a club, and its holder has to sign up under another name.

Upload a rule set. A relay's `heard_by` is the relays that hear it transmit. A rule repeats a frame that asks for its `alias`, unless that has more than `max_hops` left.

```sh
rules=$(new_id $club/rule-sets --json '{"name": "Usual", "relays": [
  {"name": "HILL", "dupe_window_seconds": 30, "heard_by": ["MILL"],
   "rules": [{"alias": "WIDE", "max_hops": 3}, {"alias": "LOCAL"}]},
  {"name": "MILL", "dupe_window_seconds": 30, "heard_by": ["HILL"],
   "rules": [{"alias": "WIDE"}]}]}')
```

Upload a log as CSV, and replay it. A `path` is aliases with their hops left, as in `LOCAL-1 WIDE-2`, and `heard_by` is the relays that heard the source itself. Both have spaces between their parts.

```sh
log=$(new_id "$club/logs?name=Thursday" --data-binary 'time,source,path,heard_by,content
2027-01-07T09:00:00Z,N0CALL,WIDE-2,HILL,Good morning
2027-01-07T09:00:10Z,N0CALL,WIDE-1,HILL MILL,Good morning
2027-01-07T09:05:00Z,K1ABC,WIDE-1,MILL,Anyone there?')

replay=$club/replays/$(new_id $club/replays --json "{\"rule_set\": \"$rules\", \"log\": \"$log\"}")
echo "Watch it at http://127.0.0.1:8080$replay/page"
sleep 1
api $replay
api $replay/frames.csv
```

Both relays repeat the first frame, and their dupe windows stop the second. MILL brings the third to HILL. HILL's rule for LOCAL never fires.

| Column | What it has |
|-|-|
| `frame` | The frame's position in the uploaded log, from 1. Rows are in order of time |
| `reach` | How many relays repeated it. `repeated_by` names them |
| `duplicates` | How many of those repeats were heard, but only by relays that already had the frame |
| `heard` | How many relays heard it, from its source or from each other |
| `suppressed` | How many relays would have repeated it, but for their dupe window |

## Spotting a misspelled relay
A replay ignores a relay that the log names and the rule set lacks, since a club may leave one out on purpose. But if the log says `MIL` for `MILL`, MILL's rules may look unused. So check the report's `unknown_relays` before you delete a rule.

It has those names in capitals, each once and in order of name, as in `["BARN", "MIL", "TOWN"]`, or is `[]` if there are none. It has only the first 20, so a list that long may leave some out. A finished replay's page shows it above the rules that never fired.

It's null until the replay finishes. It stays null for a replay that was started before the service had this list, so start another to get one.

## Finding the noisiest relay, and what quieting it costs
A finished replay's page lists the relays with the most duplicates first. The same figures are in order of name at `/relays`, which also says how often each rule `fired`, and in a sheet:

```sh
api $replay/relays.csv
```

    relay,heard,repeats,duplicates,suppressed
    HILL,3,1,0,1
    MILL,3,2,1,1

Those count the frames that the relay heard, those that it repeated, its repeats that were duplicates, and the frames that its dupe window stopped. When two relays bring a frame to one place in as many hops, the later name makes the duplicate. So a noisy relay may only be the second of a pair, and it's worth trying to quiet either one.

Here MILL made the duplicate. Replay the same log without its rule, and compare the two by relay:

```sh
quiet=$(new_id $club/rule-sets --json '{"name": "Quiet", "relays": [
  {"name": "HILL", "dupe_window_seconds": 30, "heard_by": ["MILL"],
   "rules": [{"alias": "WIDE", "max_hops": 3}, {"alias": "LOCAL"}]},
  {"name": "MILL", "dupe_window_seconds": 30, "heard_by": ["HILL"], "rules": []}]}')
other=$(new_id $club/replays --json "{\"rule_set\": \"$quiet\", \"log\": \"$log\"}")
sleep 1
api $replay/compare/$other/relays.csv
api "$replay/compare/$other/heard?relay=HILL"
```

A relay has `lost` the frames that it heard in the first replay and not in the second, and `gained` the reverse. The duplicate is gone, but HILL has lost one frame, and the last call shows that it's K1ABC's.

A replay that was started before the service had these figures gets 409 `replay_again` for them. Start another with the same rule set and log.

## Carrying one station
A rule may name a station in place of an alias, as in `{"source": "N0NET"}`. The relay then repeats that station's frames whichever alias they ask for, and however many hops, without opening the alias to anyone else. The call sign matches in any case, and only whole, so N0NET isn't N0NET-7.

Here nobody serves AREA, but both relays carry the net control station:

```sh
net=$(new_id $club/rule-sets --json '{"name": "Net", "relays": [
  {"name": "HILL", "dupe_window_seconds": 30, "heard_by": ["MILL"],
   "rules": [{"alias": "WIDE", "max_hops": 2}, {"source": "N0NET"}]},
  {"name": "MILL", "dupe_window_seconds": 30, "heard_by": ["HILL"],
   "rules": [{"source": "N0NET"}, {"source": "K9WX"}]}]}')
evening=$(new_id "$club/logs?name=Evening" --data-binary 'time,source,path,heard_by,content
2027-01-07T19:00:00Z,N0NET,AREA-3,HILL,The net is open
2027-01-07T19:01:00Z,K1ABC,AREA-3,HILL,Checking in')
carried=$club/replays/$(new_id $club/replays --json "{\"rule_set\": \"$net\", \"log\": \"$evening\"}")
sleep 1
api $carried
api $carried/frames.csv
```

Both relays repeat N0NET's frame, and neither repeats K1ABC's. `unfired_rules` includes `{"relay":"MILL","rule":2,"source":"K9WX"}`, which the page shows as `MILL, rule 2: from K9WX`.

A station's rule has no `alias` or `max_hops`. Both kinds share a relay's list, and the first that accepts a frame applies. Each repeat still spends a hop, so a frame with none left isn't repeated, and nor is a match within the dupe window.

## Routes
| Route | What it does |
|-|-|
| `POST /join`, `/login`, `/logout` | Begins or ends a session. The first two take `name` and `password` |
| `POST`, `GET /clubs` | Founds a club, or lists yours |
| `POST`, `GET /clubs/CLUB/members` | Adds a member by `name`, which only the founder may, or lists them |
| `DELETE /clubs/CLUB/members/ID` | Removes a member, or leaves |
| `POST`, `GET /clubs/CLUB/rule-sets`, `/logs`, `/replays` | Adds one, or lists them |
| `GET`, `DELETE` any of those with `/ID` | Shows or removes one. A replay shows its progress and its report |
| `GET REPLAY/page` | A web page that follows its progress, and ends with a table of the relays |
| `GET REPLAY/events` | Server-sent events, with a `changed` whenever it has moved on |
| `GET REPLAY/frames`, `/frames.csv` | Each frame's results, as JSON or a spreadsheet |
| `GET REPLAY/relays`, `/relays.csv` | Each relay's figures, as JSON or a spreadsheet |
| `GET REPLAY/compare/OTHER_ID` | Both reports, and the frames whose duplicates or repeating relays differ |
| `GET REPLAY/compare/OTHER_ID/relays`, `/relays.csv` | Every relay of either rule set, with its `first` and `second` figures, and how many frames it `lost` and `gained` |
| `GET REPLAY/compare/OTHER_ID/heard?relay=NAME` | The frames that one relay lost or gained |

A list has `items` and `next`. Pass `next` as `?from=` for the following page, and `?limit=` for up to 500 items. NOTES.md has the limits on uploads.

## What's proved
The proofs start once a rule set and a log have been read. Reading them is only tested. A proof says what an answer is, and doesn't rule out an error or a panic in its place.

**A replay,** from its first frame to its last:
- A relay never repeats a frame whose source and content match one that it repeated within its dupe window, whatever their paths.
- A relay repeats only a copy that it heard, and uses the first of its rules that accepts that copy.
- If a relay hears a copy with a hop left, and one of its rules accepts it, it repeats the frame unless its dupe window stops it.
- A station's rule never fires on another station's frame. A relay with no such rule picks its rule by the alias and its count alone.
- Rewriting a path takes exactly one hop off one alias, and each repeat has exactly one hop less than a copy that its relay heard. A frame whose count is zero is never repeated.
- A frame's reach is at most the number of relays in the rule set, and counts no relay twice. Its `duplicates`, `heard` and `suppressed` are as the table above says.
- Two finished replays of one log with the same rule set have the same results and the same report, except that an older one has no `unknown_relays`.
- Each relay's `heard`, `repeats`, `duplicates`, `suppressed` and `fired` count just what that relay did, in all of the frames so far. The relays' four counts add up to the frames'. A relay's `fired` counts add up to its `repeats`, and are 0 for just the rules that never fired.

**What's saved,** after every route and background job:
- A log has as many frames as it says, in order of time. Uploads and saved results don't change until they're removed, and a replay keeps its rule set and its log.
- A replay has one result for each frame that it has done. Its totals add up just those results, and a rule counts as fired just when one of them used it.
- A new replay has figures by relay, which go when it's removed, and a list of unknown relays. An older one that lacks either never gets it.
- Only a club's members add or remove its uploads and replays. Only its owner lets someone in, or puts someone else out.

**What's reported:**
- A replay's totals, `frames_done` and unfired rules are those of its saved results. It's called finished just when every frame has a result.
- `unknown_relays` is given just when a replay has finished and has that list. It names just the relays that heard the log's frames and aren't in the rule set, each once and in order, up to the first 20. That they're in capitals is only tested.
- An unfired rule, or a rule in the figures by relay, is named by its own alias or its own source, and never both.
- A frame's row has the counts and repeats that were saved for it. Its time, source, path and content are only tested. In the spreadsheet, just the `reach` and `duplicates` columns are proved.
- Figures by relay are only given for a finished replay, and are the ones saved for each of its relays.
- In a comparison by relay, `lost` and `gained` count just the frames that the relay heard on one side alone. Its first `heard`, less `lost`, plus `gained`, is its second.

**Who can look:** a request can read a club's uploads and results only if it's from one of the club's members. The compiler checks that the only other code to read them is what runs and indexes replays. That outsiders can't list a club's members is only tested.

### Where the proofs stop
- A replay runs in turns of 500 frames, and each turn is read, played and saved while other requests go on. The proof is of a copy of those three steps, which calls the same code for each. It isn't proved that the background job matches that copy, that no other code writes results or figures, or that a removed replay's id never comes back. The compiler does check that only that job calls the step that saves.
- The proofs trust the store to return what was saved, and the sign-in library to say who is calling. Data that's on the disk at startup isn't checked, and converting an older build's rule sets is only tested.
- A comparison reads the two replays 500 frames at a time, while other requests go on. Its proof takes it that each read returns the batch that was asked for, as it was when the comparison began. Saved results are proved not to change, but the reading is only tested.
- They end at a replay's report and its rows. Making the lists, the spreadsheets and the page from those is only tested, apart from the two columns above. So nothing proves that a list has every row, or that the page puts a figure under the right heading.
- They don't say that a replay ever finishes, or how soon.

## What's only tested, or checked as it runs
- Checked on every call: that a turn's results are for the log's own frames, that it has a frame, and that a new id isn't in use.
- Reading uploads is tested with examples and generated inputs. That a log's count is its upload's, and that a replay is of the rule set and log that were asked for, are tested by examples. Replaying is also tested against a separate plain model, and so are the relays' figures.
- Which rows go on which page, writing the sheets, comparing two replays by frame, the quotas, and sweeping away what was removed are tested by examples. So is accepting a valid request.
- Which relays a comparison lists, their order and the rest of their two sides, the list of one relay's lost and gained frames, and the page's table are tested by examples.
- That a call sign matches in any case, and that a rule with both kinds of field or neither is refused, are tested by examples. So are the page's lists of unfired rules and unknown relays.
- That whoever signs up can be added to a club is tested on odd and generated names. Older accounts with an `@` are tested on data that the earlier build wrote.
- Replays from before there were figures by relay, or unknown relays, are tested on data that the earlier builds wrote.
- Rule sets and replays from before there were stations' rules are tested on that build's data too, with a replay that was under way. That a rule set with no station's rule still gives that build's results is tested on two rule sets and logs.
- A club at every one of its quotas is tested to fit on a server with 96 MB of memory.
- That a replay finishes after a crash, a power cut or a full disk, with the same report and figures by relay, is tested in simulation. Its unknown relays are tested across a kill and a power cut.
- That one club's backlog doesn't hold up another's check is tested in simulation, and on the built server with the largest log and rule set and with windows of 30 seconds and a day. It's tested there beside many large uploads too, where a check may wait while one of them is saved. A turn is tested to reread no more results than its windows reach. A club's turn is tested to start at once beside the long turns of up to 99 other clubs, though it shares the processor and the disk with them.
- That a comparison gives the same answer after a minute's delay, and its whole answer or 404 if a replay is removed meanwhile, is tested in simulation.
- The scripts in slow/ are run by hand. comparisons.py tests the largest comparisons, singly and eight at once, while another club runs 31 of the largest replays. It and by_relay.py also test another club's check beside them. One takes 1 to 3 seconds alone, for each page that's asked for, and up to a minute under the heavier of those loads.
- Every route is tested for leaks between clubs, though the events route only by an example. Routes are also tested to answer another club the same whether or not a club has an upload or a replay. How long a reply takes isn't compared.
- The command for a public address is tested as it's written above, with the headers that a proxy would send but no real proxy.
- The page's markup and events are tested. Its short script hasn't been run in a browser.
