# Notes

## Rules that must always hold
1. A relay never repeats a frame whose source and content match one that it repeated within its dupe window, however their paths differ.
2. Rewriting an alias lowers its hop count by exactly one.
3. A frame whose count is already zero is never repeated.
4. A frame's reach never exceeds the number of relays in the rule set.
5. Replaying the same log with the same rules always gives the same report, even if the server crashes partway.
6. One club's month of logs doesn't hold up another club's quick check.
7. Nobody outside a club sees or changes what it has uploaded, or its results.
8. Figures by relay are of the whole log, or aren't given. Each counts only what its relay did, and the relays' `heard`, `repeats`, `duplicates` and `suppressed` add up to those of the replay's frames.
9. A relay's `fired` counts add up to its `repeats`, and are 0 for just the rules reported as never fired.
10. For every relay, `heard` in the first of two replays, less `lost`, plus `gained`, is `heard` in the second.
11. A station's rule never fires on another station's frame.
12. Everyone who signs up can be added to a club by that name.
13. A comparison is of the whole of both replays. It has no time limit, so another club's work may slow it but doesn't make it fail. If one of its replays is removed meanwhile, or its caller leaves the club, it gives its whole answer or 404.
14. A replay ignores the relays that its log names and its rule set lacks. A report that has `unknown_relays` names just those, up to the first 20, even after a crash.

## Other rules
How a frame spreads
- Relays act on the first alias of a path that has hops left, so a frame's count is zero once all of its aliases are at zero.
- A repeat takes no time. A frame spreads at the instant that it was logged, and no copy is lost to a collision.
- Copies that have come fewer hops go first, and then relays act in order of name.
- A relay that turns down one copy of a frame may repeat a later copy, which has fewer hops left.
- A rule that accepts a frame has fired only if its relay then repeats the frame.
- When duplicates are counted, a relay already has a frame if it has heard this one, or repeated a match within its dupe window.

Dupe windows
- A dupe window runs from the relay's last repeat. A frame that it only heard, or suppressed, doesn't start or extend one.
- A frame that comes exactly one dupe window later is still within it, so a window of 0 suppresses a match at the same instant only.
- A relay repeats one logged frame once at most, whatever its window.

Names and uploads
- Call signs, relays' names and aliases match whatever their case, and are shown in capitals. Content has to match exactly.
- Names are in the order of their bytes, so `-` and `/` come first, and R10 before R2.
- A rule has `alias`, with or without `max_hops`, or else `source` alone. Any other rule gets 400, as does a null for one of those.
- A log's rows may be in any order. They're replayed by time, with ties in the order uploaded.
- A log's columns may be in any order, and others are ignored. It may have 64, and no two with the same name. One bad row refuses the whole log.
- Logs are saved one at a time. An upload gets 503, and isn't kept, if it has waited 4 minutes for its turn or the server is shutting down.

Reports and comparisons
- A replay's per-frame results, figures by relay and comparisons get 409 until it has finished, and its `unfired_rules` is null. Only replays of the same uploaded log can be compared.
- A relay has heard a frame if a copy came to it from the source or from another relay's repeat. A frame counts once, however many copies came.
- `unheard_frames` counts the frames that no relay of the rule set heard.
- Figures by relay list every relay of the rule set, idle ones too. On a replay's page, relays with as many duplicates are in order of name.
- A comparison matches relays by name. A relay that a rule set lacks heard nothing there.
- A relay can lose or gain a frame even if the same relays repeated it in both replays.
- The routes by relay refuse an outsider first, then a replay that's missing or unfinished, different logs, a replay without figures, and last a `relay` that's empty or left out (400) or in neither rule set (404).

Running a replay
- Each of up to 100 clubs can have a turn running at once. They share 12 more, and one club runs 4 at most.
- Long dupe windows are allowed, and slow only their own club. A day's log of 250,000 frames takes about 20 times as long with a day's window as with 30 seconds.
- A replay never ends in failure. A turn that can't be saved is tried again until it can. A replay whose data on disk is damaged stays `running`, and only the server's log says why.

Clubs
- Anyone who can reach the service may sign up. Quotas are by club, so one account can ask for 200 GB of disk and about 250 MB of memory.
- A club's founder is its owner, and can't leave. Clubs and accounts can't be deleted.
- An owner adds a member without their agreement.
- Adding a name with an `@` that isn't found gets the same 422 whether or not an older account has it.
- Every member may add or remove any of the club's rule sets, logs and replays. None of those can be edited.
- A rule set or a log can't be removed while a replay uses it. Removing a running replay stops it.

Limits
- A rule set has 1 to 200 relays, each with up to 32 rules of either kind and a dupe window of 0 to 86,400 seconds. A rule's `max_hops` is 1 to 255. Its upload may be 4 MiB.
- A log has 1 to 250,000 frames, in up to 32 MiB of UTF-8. A frame has up to 8 aliases with counts of 0 to 255, 1 to 200 relays that heard it, and up to 2,000 bytes of content.
- A call sign or a relay's name is 1 to 16 letters, digits, `-` or `/`. An alias is 1 to 16 letters or digits.
- A person owns up to 20 clubs. A club keeps up to 200 rule sets, 1,000 logs and 1,000 replays.
- A club's logs and replays share 10 GB. A replay counts as its log's size, and 4 bytes more for each relay and frame.
