# Alias Rule Replay Service

Replays an amateur radio club's frame log against its relays' alias rules.
