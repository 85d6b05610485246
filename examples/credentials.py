"""A family of classes that replaces its inherited setup on purpose."""


class Credentials:
    def __init__(self, key):
        self.key = key


class Refreshed(Credentials):
    def __init__(self, fetch):  # chains: replaces
        self.fetch = fetch

    @property
    def key(self):
        return self.fetch()


class Cached(Refreshed):
    def __init__(self, fetch):
        super().__init__(fetch)
        self.cache = {}
