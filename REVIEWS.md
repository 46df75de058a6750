# Reviews

## 2027-01-07, at b8bfa2c
**No bug found.**

### What I tried, on the built server
- 90 random logs of up to 2,300 frames, each with two rule sets of both kinds of rule, against a model written for this review. Frames, sheets, figures by relay, unfired rules and the comparisons' JSON all matched, with nine kills among them.
- Odd times (years 0 and 9999, a leap second, a microsecond past a window), paths, names, cursors and rules. CSV that's malformed, given twice, or has formulas or its own header as content. The README's examples.
- A stranger, a removed member, a repeated upload, another site's request, and removing a log while a replay of it starts or a replay while it downloads.
- A stop while busy, a second server on the same data, and a journal cut short or damaged. The last three are refused at startup.
- The largest log and rule set, with 50 million repeats, and slow uploads and downloads. Another club's check of 5,000 frames took under 2 s beside 30 comparisons, 12 sheets, 31 uploads, or 19 clubs' long turns.
- The page's script, under Node with stand-ins for a browser. It followed a replay to its end. I had no browser.

### For the owner to decide
I saw each of these. None breaks SPEC.md.

1. **A misspelled relay in a log gives no warning, if the frame has another listener.** With relays HILL and MILL, each serving WIDE and hearing no other, a `WIDE-1` frame heard by `HILL MIL` has a reach of 1. `unheard_frames` is 0, and MILL's rule is listed as never fired. NOTES.md says that such names are ignored. Should the report list them?
2. **One long dupe window makes a replay take minutes, even on a relay that does nothing.** The log had 250,000 frames in a day, from 100 stations that each sent the same beacon. With 199 relays in a star and windows of 30 s, it took 14 s. Adding one relay with a window of 86,400 s, no rules and no links made that 348 s, for the same totals. With 20 relays it was 4 s and 55 s. NOTES.md allows for about 20 times as long. Is that acceptable?
3. **The largest comparisons can fail under load.** I asked for four by frame and four by relay at once, of two equal replays of the largest log, while another club ran four such replays. Six of 32 by frame got 504 after 30 s, though one takes 3 s alone. Neither README.md nor NOTES.md mentions that. None by relay failed, and I didn't see the 503 that README.md describes: slow/by_relay.py passed all four of my runs.
4. **A month of logs sent at once over slow links is partly refused.** With `STET_MEMORY=2G`, I sent 31 of the largest at 400 KB/s each. 17 got 503, all within 2 minutes, where NOTES.md speaks of a wait of 4. That's the server library's limit on bodies in memory, and another club's uploads weren't delayed. Should README.md say to send them one at a time?
5. **A station's rule doesn't carry a frame with an empty path or `WIDE-0`,** and is then listed as never fired. This is the open question in NOTES.md.
6. **Clubs trust everyone.** Any member can remove what another made, for good. An owner can add anyone by name, and add them again each time they leave. Anyone may sign up and found 20 clubs, which is 200 GB of quota, though I didn't fill it. NOTES.md says so.
