"""A small replay, which no other club's work should hold up."""
import statistics
import time

from .uploads import full_mesh, log, repeated_frames


class QuickCheck:
    def __init__(self, club, frames):
        self.club, self.frames = club, frames
        self.rules, self.log = club.add("/rule-sets", full_mesh(3)), club.add("/logs?name=day", log(frames))

    def run(self, then=lambda replay: None):
        """Returns the seconds that one replay and `then` took. The replay is removed afterward."""
        began = time.monotonic()
        replay = self.club.start(self.rules, self.log)
        assert self.club.wait_for(replay, self.frames)["totals"]["repeats"] == 3 * repeated_frames(self.frames)
        then(replay)
        took = time.monotonic() - began
        self.club.remove(replay)
        return took

    def median_time(self, **options):
        return statistics.median(self.run(**options) for _ in range(5))
