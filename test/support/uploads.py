"""Rule sets and logs to upload, up to the largest that are allowed."""
import json
import time

FRAMES, RELAYS, MAX_LOG_BYTES = 250_000, 200, 32 << 20
HEADER = "time,source,path,heard_by,content\n"

# As many rules as a relay may have. Only the last accepts the frames of `log`.
MOST_RULES = [{"alias": f"UNUSED{n}"} for n in range(31)] + [{"alias": "WIDE"}]


def full_mesh(relays, window=30, rules=MOST_RULES):
    """Every relay hears every other."""
    names = [f"R{n}" for n in range(relays)]
    return json.dumps({"name": "mesh", "relays": [
        {"name": name, "dupe_window_seconds": window, "rules": rules,
         "heard_by": [other for other in names if other != name]}
        for name in names]})


def star(prefix="R", rules=MOST_RULES):
    """R0 and each of 199 others hear one another, and all of them repeat every frame."""
    others = [f"{prefix}{n}" for n in range(1, RELAYS)]
    return json.dumps({"name": "star", "relays": [
        {"name": name, "dupe_window_seconds": 0, "rules": rules, "heard_by": others if name == "R0" else ["R0"]}
        for name in ["R0"] + others]})


def log(frames, gap=10):
    """A frame every `gap` seconds. Ten make the largest log a month. Each is sent three times."""
    def row(n):
        at = time.strftime("%Y-%m-%dT%H:%M:%SZ", time.gmtime(1_800_000_000 + n * gap))
        return f"{at},N0CALL,WIDE-2,R0,{n // 3:095}\n"
    return HEADER + "".join(map(row, range(frames)))


def repeated_frames(frames):
    """How many of `log(frames)` get past a dupe window of 30 seconds."""
    return (frames + 2) // 3
