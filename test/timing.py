"""Times the steps of the other scripts here."""
import math
import time


class Step:
    """Prints how long its `with` block took, and fails if that was too long."""

    def __init__(self, name, max_seconds=math.inf):
        self.name, self.max_seconds = name, max_seconds

    def __enter__(self):
        self.start = time.monotonic()
        return self

    def __exit__(self, failure, *_):
        self.seconds = time.monotonic() - self.start
        print(f"{self.name}: {self.seconds:.3f} s", flush=True)
        if not failure:
            assert self.seconds < self.max_seconds, f"{self.name} took too long"
