"""Runs made-up code once for each way that its branches can go."""


class Branches:
    """The code asks `flip` which way to go."""

    def flip(self):
        self.flips.append(next(self.plan, False))
        return self.flips[-1]

    def every_way(self):
        """Yields before each run of the code, until every way has been tried."""
        self.plan = iter([])
        while True:
            self.flips = []
            yield
            if all(self.flips):
                return
            while self.flips.pop():
                pass
            self.plan = iter([*self.flips, True])
