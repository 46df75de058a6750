# Alias Rule Replay Service

This service lets an amateur radio club try out rules for its packet network without going on the air. The club uploads its relays' rules and a log of the frames that they received, and the service replays the log in the background. It reports how far each frame got, which transmissions were duplicates, and which rules never fired. Members can then compare two rule sets on one log, down to which relay would stop hearing which frame.

- A **relay** is a station that repeats the frames that it hears, if one of its rules accepts them.
- An **alias** is a name by which a frame asks to be repeated, with a count of the hops that it has left. A relay that repeats `WIDE-2` sends it on as `WIDE-1`.
- A **dupe window** is how long a relay waits before it will again repeat a frame with the same source and content.

## Running it

    stet build
    tmp/main

It listens on http://127.0.0.1:8080, and keeps its data in data/. The variables `HOST`, `PORT` and `DATA` change those. Give it 2 GB of memory if clubs upload the largest logs.

## From signing up to comparing two rule sets
With the server running, paste these commands into one shell. They need curl 7.82 or later. What comes back is shown below them, with long lines wrapped and `…` for each id.

### 1. Sign up and found a club
Signing up sets a session cookie, which `api` keeps in a file called cookies.

```sh
api() { route=$1; shift; curl -sS -b cookies -c cookies "http://127.0.0.1:8080$route" "$@"; echo; }
new_id() { api "$@" | cut -d '"' -f 4; }

api /join --json '{"name": "ann", "password": "a long password"}'
club=/clubs/$(new_id /clubs --json '{"name": "Hilltop"}')
```
```text
{"id":"…","name":"ann","role":0,"disabled":false,"invited":false,"guest":false,"unconfirmed":false}
```

A person's name can't have an `@`, since the service can't check whose email address it is. Signing up with one gets 400 `bad_name`.

### 2. Upload a rule set and a log
In a rule set, a relay's `heard_by` is the relays that hear it transmit. A rule accepts a frame that asks for its `alias`, unless that has more than `max_hops` left. The first of a relay's rules that accepts a frame is the one that applies.

```sh
usual=$(new_id $club/rule-sets --json '{"name": "Usual", "relays": [
  {"name": "HILL", "dupe_window_seconds": 30, "heard_by": ["MILL"],
   "rules": [{"alias": "WIDE", "max_hops": 3}, {"alias": "LOCAL"}]},
  {"name": "MILL", "dupe_window_seconds": 30, "heard_by": ["HILL"],
   "rules": [{"alias": "WIDE"}]}]}')
```

A log is CSV. A frame's `path` is aliases with their hops left, as in `LOCAL-1 WIDE-2`, and its `heard_by` is the relays that heard the source itself. Both have spaces between their parts.

```sh
log=$(new_id "$club/logs?name=Thursday" --data-binary 'time,source,path,heard_by,content
2027-01-07T09:00:00Z,N0CALL,WIDE-2,HILL,Good morning
2027-01-07T09:00:10Z,N0CALL,WIDE-1,HILL MILL,Good morning
2027-01-07T09:05:00Z,K1ABC,WIDE-1,MILL,Anyone there?')
```

Send large logs one at a time, since some of many that are sent at once may get 503. NOTES.md has the limits on uploads, and the finer rules of a replay.

### 3. Replay the log
`run_replay` starts a replay of a rule set and a log, waits for it to finish, and prints its id.

```sh
run_replay() {
  id=$(new_id $club/replays --json "{\"rule_set\": \"$1\", \"log\": \"$2\"}")
  while api $club/replays/$id | grep -Eq '"status":"(queued|running)"'; do sleep 1; done
  echo $id
}

replay=$club/replays/$(run_replay $usual $log)
api $replay
```
```text
{"id":"…","rule_set":"…","log":"…","status":"finished","frames":3,"frames_done":3,
 "rule_set_name":"Usual","log_name":"Thursday",
 "totals":{"frames":3,"unheard_frames":0,"unrepeated_frames":1,"repeats":3,"duplicates":1,"suppressed":2},
 "unfired_rules":[{"relay":"HILL","rule":2,"alias":"LOCAL"}],"unknown_relays":[]}
```

That's the replay's report. One of its three repeats was a duplicate, and HILL's rule for LOCAL never fired. To watch a long replay's progress, open `http://127.0.0.1:8080$replay/page` in a browser.

### 4. Download the results
```sh
api $replay/frames.csv
```
```text
frame,time,source,path,content,reach,duplicates,heard,suppressed,repeated_by
1,2027-01-07T09:00:00.000Z,N0CALL,WIDE-2,Good morning,2,1,2,0,HILL MILL
2,2027-01-07T09:00:10.000Z,N0CALL,WIDE-1,Good morning,0,0,2,2,
3,2027-01-07T09:05:00.000Z,K1ABC,WIDE-1,Anyone there?,1,0,2,0,MILL
```

Both relays repeat the first frame, and their dupe windows stop the second. MILL brings the third to HILL.

| Column | What it has |
|-|-|
| `frame` | The frame's position in the uploaded log, from 1. Rows are in order of time |
| `reach` | How many relays repeated it. `repeated_by` names them |
| `duplicates` | How many of those repeats were heard, but only by relays that already had the frame |
| `heard` | How many relays heard it, from its source or from each other |
| `suppressed` | How many relays would have repeated it, but for their dupe window |

The figures by relay show which one is noisiest:

```sh
api $replay/relays.csv
```
```text
relay,heard,repeats,duplicates,suppressed
HILL,3,1,0,1
MILL,3,2,1,1
```

Those count the frames that the relay heard, those that it repeated, its repeats that were duplicates, and the frames that its dupe window stopped. They're in order of name, here and at `/relays`, which also says how often each rule `fired`. A finished replay's page has them with the most duplicates first.

When two relays bring a frame to one place in as many hops, the later name makes the duplicate. So a noisy relay may only be the second of a pair, and it's worth trying to quiet either one.

### 5. Compare another rule set
Here MILL made the duplicate. Replay the same log without its rule, and compare the two replays by relay:

```sh
quiet=$(new_id $club/rule-sets --json '{"name": "Quiet", "relays": [
  {"name": "HILL", "dupe_window_seconds": 30, "heard_by": ["MILL"],
   "rules": [{"alias": "WIDE", "max_hops": 3}, {"alias": "LOCAL"}]},
  {"name": "MILL", "dupe_window_seconds": 30, "heard_by": ["HILL"], "rules": []}]}')
other=$(run_replay $quiet $log)
api $replay/compare/$other/relays.csv
```
```text
relay,lost,gained,first_heard,first_repeats,first_duplicates,first_suppressed,
 second_heard,second_repeats,second_duplicates,second_suppressed
HILL,1,0,3,1,0,1,2,1,0,1
MILL,0,0,3,2,1,1,3,0,0,0
```

A relay has `lost` the frames that it heard in the first replay and not in the second, and `gained` the reverse. The duplicate is gone, but HILL has lost one frame. Ask which it was:

```sh
api "$replay/compare/$other/heard?relay=HILL"
```
```text
{"items":[{"frame":3,"time":"2027-01-07T09:05:00.000Z","source":"K1ABC","path":"WIDE-1",
 "content":"Anyone there?","change":"lost"}],"next":null}
```

So quieting MILL would keep K1ABC's call from HILL. To compare by frame, ask for `$replay/compare/$other` itself.

## Spotting a misspelled relay
A replay ignores a relay that the log names and the rule set lacks, since a club may leave one out on purpose. But if the log says `MIL` for `MILL`, MILL's rules may look unused. So check the report's `unknown_relays` before you delete a rule.

That list is null until the replay finishes. It then has those names in capitals, each once and in order of name, as in `["BARN", "MIL", "TOWN"]`, or is `[]` if there are none. It has only the first 20, so a list that long may leave some out. A finished replay's page shows it above the rules that never fired.

## Carrying one station
A rule may name a station in place of an alias, as in `{"source": "N0NET"}`. The relay then repeats that station's frames whichever alias they ask for, however many hops they have, and however they came to it. That doesn't open the alias to anyone else. The call sign matches in any case, and only whole, so N0NET isn't N0NET-7.

This goes on from the example above. Nobody serves AREA, but both relays carry the net control station:

```sh
net=$(new_id $club/rule-sets --json '{"name": "Net", "relays": [
  {"name": "HILL", "dupe_window_seconds": 30, "heard_by": ["MILL"],
   "rules": [{"alias": "WIDE", "max_hops": 2}, {"source": "N0NET"}]},
  {"name": "MILL", "dupe_window_seconds": 30, "heard_by": ["HILL"],
   "rules": [{"source": "N0NET"}, {"source": "K9WX"}]}]}')
evening=$(new_id "$club/logs?name=Evening" --data-binary 'time,source,path,heard_by,content
2027-01-07T19:00:00Z,N0NET,AREA-3,HILL,The net is open
2027-01-07T19:01:00Z,K1ABC,AREA-3,HILL,Checking in')
api $club/replays/$(run_replay $net $evening)/frames.csv
```
```text
frame,time,source,path,content,reach,duplicates,heard,suppressed,repeated_by
1,2027-01-07T19:00:00.000Z,N0NET,AREA-3,The net is open,2,1,2,0,HILL MILL
2,2027-01-07T19:01:00.000Z,K1ABC,AREA-3,Checking in,0,0,1,0,
```

Both relays repeat N0NET's frame, and neither repeats K1ABC's. The report's `unfired_rules` includes `{"relay":"MILL","rule":2,"source":"K9WX"}`, which the page shows as `MILL, rule 2: from K9WX`.

A station's rule has no `alias` or `max_hops`. Both kinds share a relay's list, and the first that accepts a frame applies. Each repeat still spends a hop, so a frame with none left isn't repeated, and nor is a match within the dupe window.

## Routes
| Route | What it does |
|-|-|
| `POST /join`, `/login`, `/logout` | Begins or ends a session. The first two take `name` and `password` |
| `POST`, `GET /clubs` | Founds a club, or lists yours |
| `POST`, `GET /clubs/CLUB/members` | Adds a member by `name`, which only the founder may, or lists them |
| `DELETE /clubs/CLUB/members/ID` | Removes a member, or leaves |
| `POST`, `GET /clubs/CLUB/rule-sets`, `/logs`, `/replays` | Adds one, or lists them |
| `GET`, `DELETE` any of those with `/ID` | Shows or removes one. A replay shows its progress and its report |
| `GET REPLAY/page` | A web page that follows its progress, and ends with a table of the relays |
| `GET REPLAY/events` | Server-sent events, with a `changed` whenever it has moved on |
| `GET REPLAY/frames`, `/frames.csv` | Each frame's results, as JSON or a spreadsheet |
| `GET REPLAY/relays`, `/relays.csv` | Each relay's figures, as JSON or a spreadsheet |
| `GET REPLAY/compare/OTHER_ID` | Both reports, and the frames whose duplicates or repeating relays differ |
| `GET REPLAY/compare/OTHER_ID/relays`, `/relays.csv` | Every relay of either rule set, with its `first` and `second` figures, and how many frames it `lost` and `gained` |
| `GET REPLAY/compare/OTHER_ID/heard?relay=NAME` | The frames that one relay lost or gained |

A list has `items` and `next`. Pass `next` as `?from=` for the following page, and `?limit=` for up to 500 items.

## Serving a public address
For a public address such as `radio.example`, start it like this:

    HOSTS=radio.example STET_BEHIND_PROXY=https tmp/main

Then run a proxy on the same machine, which serves https://radio.example and passes each request to http://127.0.0.1:8080. It has to keep the `Host` header and add the caller's address to `X-Forwarded-For`. Let it take uploads of 32 MiB, wait minutes for a reply, and pass events on as they come.

`STET_BEHIND_PROXY=https` tells the server that the proxy encrypts, and marks its session cookies as for HTTPS only. With `HOSTS` alone it refuses to start, so as not to send them unencrypted.

## Data from an older build
The service opens what its older builds saved, and finishes any replay that was under way. Three things differ for that data:
- A replay that was started before there were figures by relay has none, though it keeps its other answers. The routes by relay give 409 `replay_again`, and its page says to replay it. Start another with the same rule set and log.
- A replay that was started before there was `unknown_relays` has null for it, even once it has finished. Start another to get the list.
- An account whose name has an `@` keeps its login and its clubs. But unless the name starts with the `@`, no owner can add it to a club, and its holder has to sign up under another name.

## What's proved, and what's only tested
`stet prove --thorough` checks the proofs, and `stet test --thorough --scripts` runs the tests.

### SPEC.md's rules
These five are proved of a replay, from its first frame to its last:
- A relay never repeats a frame whose source and content match one that it repeated within its dupe window, whatever their paths.
- Rewriting a path takes exactly one hop off one alias, and each repeat has exactly one hop less than a copy that its relay heard.
- A frame whose count is zero is never repeated.
- A frame's reach is at most the number of relays in the rule set, and counts no relay twice.
- Two finished replays of one log with the same rule set have the same results and the same report, except that an older one has no `unknown_relays`.

That one club's logs don't hold up another's quick check is only tested, as "Sharing the server" says below.

### Where every proof stops
A proof says what an answer is, and doesn't rule out an error or a panic in its place. So accepting a valid request is only tested. The proofs trust the store to return what was saved, and the sign-in library to say who is calling. They don't check the data that's on the disk at startup.

### Uploads
The proofs start once a rule set and a log have been read. Reading them is only tested, with examples and generated inputs. Examples test that a log's count is its upload's, that a call sign matches in any case, and that a rule with both kinds of field or neither is refused.

### Replaying
**Proved.** A relay repeats only a copy that it heard, and uses the first of its rules that accepts that copy. If it hears a copy with a hop left and one of its rules accepts it, it repeats the frame unless its dupe window stops it. A station's rule never fires on another station's frame, and a relay with no such rule picks its rule by the alias and its count alone. A frame's `duplicates`, `heard` and `suppressed` are as the table above says.

**Not proved.** A replay runs in turns of 500 frames, and each turn is read, played and saved while other requests go on. The proof of a whole replay, and so of SPEC.md's rules, is of a copy of those three steps, which calls the same code for each. It isn't proved that the background job matches that copy, that no other code writes results or figures, or that a removed replay's id never comes back. The compiler does check that only that job calls the step that saves. No proof says that a replay ever finishes, or how soon.

**Checked on every call.** A turn has a frame, its results are for the log's own frames, and a new id isn't in use.

**Only tested.** Replaying and the figures by relay agree with a separate plain model. Examples test that a replay is of the rule set and log that were asked for. In simulation, a replay finishes after a crash, a power cut or a full disk, with the same report and figures by relay. Its unknown relays are tested across a kill and a power cut.

### Reports and results
**Proved.** A replay is called finished just when every frame has a result, and its totals, `frames_done` and unfired rules are those of its saved results. A frame's row has the counts and repeats that were saved for it, and the spreadsheet's `reach` and `duplicates` columns are that row's. A rule that's listed is named by its own alias or its own source, and never both.

`unknown_relays` is proved to be given just when a replay has finished and has that list. It names just the relays that heard the log's frames and aren't in the rule set, each once and in order, up to the first 20.

Figures by relay are proved to be given only for a finished replay, and to be those saved for each of its relays. A relay's `heard`, `repeats`, `duplicates`, `suppressed` and `fired` count just what it did in all of the frames, and the relays' four counts add up to the frames'. A relay's `fired` counts add up to its `repeats`, and are 0 for just the rules that never fired.

**Only tested.** The proofs end at a report and its rows, so nothing proves that a list has every row, or that the page puts a figure under the right heading. Examples test which rows go on which page of a list, the rest of the spreadsheets, and the page's markup and events. They also test a frame's time, source, path and content, and that unknown relays are in capitals. The page's short script hasn't been run in a browser.

### Comparisons
**Proved.** A comparison reads its two replays 500 frames at a time, and each read returns the replays or the batch that it asked for. In a comparison by relay, `lost` and `gained` count just the frames that the relay heard on one side alone. Its first `heard`, less `lost`, plus `gained`, is its second.

**Not proved.** Other requests go on between the reads, and the proof of those counts supposes that the store keeps both replays' results meanwhile. Each single change to the store is proved to keep them.

**Only tested.** Examples test that each route asks for the replays in its path, the comparison by frame, and the list of one relay's lost and gained frames. They also test which relays are listed, their order, and the rest of their two sides. In simulation, a comparison gives the same answer after a minute's delay, and its whole answer or 404 if a replay is removed meanwhile.

### Saved data
**Proved.** All of these hold after every route and background job. A log has as many frames as it says, in order of time. Uploads and saved results don't change until they're removed, and a replay keeps its rule set and its log. A replay has one result for each frame that it has done. Its totals add up just those results, and a rule counts as fired just when one of them used it. A new replay has figures by relay, which go when it's removed, and a list of unknown relays. An older one that lacks either never gets it.

**Only tested.** Examples test the quotas, and sweeping away what was removed. All that "Data from an older build" says is tested on data that those builds wrote. So is converting the rule sets and replays from before there were stations' rules, with a replay that was under way. That a rule set with no station's rule still gives that build's results is tested on two rule sets and logs.

### Who may do what
**Proved.** A request can read, add or remove a club's uploads and replays only if it's from one of the club's members. The compiler checks that the only other code to read them is what runs and indexes replays. Only a club's owner lets someone in, or puts someone else out.

**Only tested.** Outsiders can't list a club's members. Every route is tested for leaks between clubs, though the events route only by an example. Routes are also tested to answer another club the same whether or not a club has an upload or a replay, but how long a reply takes isn't compared. That whoever signs up can be added to a club is tested on odd and generated names, and logging in and out by an example.

### Sharing the server
**Only tested.** One club's backlog doesn't hold up another's check in simulation, or on the built server with the largest log and rule set and with windows of 30 seconds and a day. Nor do many large uploads, though a check may wait while one of them is saved. A turn rereads no more results than its windows reach. A club's turn starts at once beside the long turns of up to 99 other clubs, though it shares the processor and the disk with them. A club at every one of its quotas fits on a server with 96 MB of memory.

The scripts in slow/ are run by hand. comparisons.py tests the largest comparisons, singly and eight at once, while another club runs 31 of the largest replays. It and by_relay.py also test another club's check beside them. Such a comparison takes 1 to 3 seconds alone, for each page that's asked for, and up to a minute under the heavier of those loads.

### This page's commands
The examples and the command for a public address are tested as they're written. That command is tested with the headers that a proxy would send, but no real proxy.
