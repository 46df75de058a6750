# Reviews

## 2027-01-07, at b8bfa2c
**No bug found.**

### What I tried, on the built server
- 90 random logs of up to 2,300 frames, each with two rule sets of both kinds of rule, against a model written for this review. Frames, sheets, figures by relay, unfired rules and the comparisons' JSON all matched, with nine kills among them.
- Odd times (years 0 and 9999, a leap second, a microsecond past a window), paths, names, cursors and rules. CSV that's malformed, given twice, or has formulas or its own header as content. The README's examples.
- A stranger, a removed member, a repeated upload, another site's request, and removing a log while a replay of it starts or a replay while it downloads.
- A stop while busy, a second server on the same data, and a journal cut short or damaged. The last three are refused at startup.
- The largest log and rule set, with 50 million repeats, and slow uploads and downloads. Another club's check of 5,000 frames took under 2 s beside 30 comparisons, 12 sheets, 31 uploads, or 19 clubs' long turns.
- The page's script, under Node with stand-ins for a browser. It followed a replay to its end. I had no browser.

### For the owner to decide
I saw each of these. None breaks SPEC.md.

1. **A misspelled relay in a log gives no warning, if the frame has another listener.** With relays HILL and MILL, each serving WIDE and hearing no other, a `WIDE-1` frame heard by `HILL MIL` has a reach of 1. `unheard_frames` is 0, and MILL's rule is listed as never fired. NOTES.md says that such names are ignored. Should the report list them?
2. **One long dupe window makes a replay take minutes, even on a relay that does nothing.** The log had 250,000 frames in a day, from 100 stations that each sent the same beacon. With 199 relays in a star and windows of 30 s, it took 14 s. Adding one relay with a window of 86,400 s, no rules and no links made that 348 s, for the same totals. With 20 relays it was 4 s and 55 s. NOTES.md allows for about 20 times as long. Is that acceptable?
3. **The largest comparisons can fail under load.** I asked for four by frame and four by relay at once, of two equal replays of the largest log, while another club ran four such replays. Six of 32 by frame got 504 after 30 s, though one takes 3 s alone. Neither README.md nor NOTES.md mentions that. None by relay failed, and I didn't see the 503 that README.md describes: slow/by_relay.py passed all four of my runs.
4. **A month of logs sent at once over slow links is partly refused.** With `STET_MEMORY=2G`, I sent 31 of the largest at 400 KB/s each. 17 got 503, all within 2 minutes, where NOTES.md speaks of a wait of 4. That's the server library's limit on bodies in memory, and another club's uploads weren't delayed. Should README.md say to send them one at a time?
5. **A station's rule doesn't carry a frame with an empty path or `WIDE-0`,** and is then listed as never fired. This is the open question in NOTES.md.
6. **Clubs trust everyone.** Any member can remove what another made, for good. An owner can add anyone by name, and add them again each time they leave. Anyone may sign up and found 20 clubs, which is 200 GB of quota, though I didn't fill it. NOTES.md says so.

## 2027-01-07, at aab7339
**One bug found.** I looked where the review above didn't.

### Bug: someone whose name is an email address can never be added to a club
**Input,** on an empty server:
1. `POST /join` with `{"name": "bob@example.org", "password": "a long password"}`. It gets 200.
2. With another cookie jar, `POST /join` as `ann`, and `POST /clubs` with `{"name": "Hilltop"}`.
3. As ann, `POST /clubs/CLUB/members` with `{"name": "bob@example.org"}`.

**The right answer** is 201, with Bob as a member. NOTES.md says that anyone may sign up and that "an owner adds a member by name", and neither it nor README.md rules out such a name. If it isn't meant to be allowed, step 1 should refuse it.

**The program** gives 422, `{"error":"no_such_user","message":"nobody has that name"}`. Yet such an account can log in, found a club and be listed under that name, and a second sign-up with the name gets 409 `taken`. Giving its id or the name in capitals doesn't help, and nor does a restart. No route renames an account or offers another way into a club, so Bob has to start a new account, and nothing tells him or Ann why. The same happens with `n0call@arrl.net`, `K1ABC@HILL` and `k1abc@`. `@k1abc`, `bob.smith`, `bob smith` and `José` are all added.

### What else I tried, on the built server
- Fifteen shapes of 32 MiB log, such as 8 aliases, 200 listeners, 64 columns, and 2,000 bytes of quotes, formulas or line breaks. Also 200 relays in a full mesh and in a chain of 200 hops. Each was replayed, paged, downloaded and compared.
- Byte-order marks, mixed line ends, stray quotes, offsets across a change of the clocks, and misspelled or doubled fields in a rule set.
- A month of the largest logs, and replays of them up to the 10 GB quota, with `DATA` a link. I then removed all but one, with a kill during the sweep. The disk came back to 220 MB, and the one kept had the same sheet. Another club's upload, replay and download of 5,000 frames took under 1 s throughout.
- 64 callers racing to the quotas of replays and clubs, paging while rows are removed, another club's cursor, and one idempotency key from eight callers or from a removed member.
- Events after a removal or a logout, uploads that were cut off, and eight kills during uploads. No log that was acknowledged was lost, and none was kept in part.
- A table's file cut short or missing, which is refused at startup, or with bits flipped (9 below). I had no browser either.

### For the owner to decide
I saw each of these. They go on from the six above.

7. **Even one of the largest comparisons can fail while another club replays.** That's less load than 3 above or README.md describes. I compared two equal replays of 250,000 frames and 200 relays by frame, one request at a time, beside another club's 31 such replays. It takes 3 s alone, and most took 5 s. But of 28, one got 503 after 23 s, and one got 504 after 30 s. With 20 relays, none failed or took over 4 s. Is asking again good enough?
8. **README.md's steps for a public address don't start the server.** With `HOSTS=radio.example` it exits, and says to set `STET_BEHIND_PROXY=https`, which README.md doesn't mention. With that set, signing up and logging in work.
9. **A replay whose data is damaged just stays `running`.** I flipped 49 bits in one table's file, and a new replay stopped at 9,500 of 250,000 frames. Only the server's log says why. NOTES.md says that a replay never ends in failure. Should its members be told that it's stuck?
