"""Markets and crowds of clients, for the scripts that time a busy server."""
import contextlib
import multiprocessing
import selectors
import threading
import time

from harness import HOUR, Client, pair, server


class Market:
    """Gives each desk a book of random pairs, and quotes them so that all go live."""

    def __init__(self, rng, desks, currencies, quotes_each):
        self.rng = rng
        self.pairs = [pair(a, b) for a in range(currencies) for b in range(currencies) if a != b]
        self.books = {}
        for desk in desks:
            self.books[desk.name] = self.sample(quotes_each)
            reply = desk.move(map(self.quote, self.book(desk)))
            assert [line[0] for line in reply[1:-1]] == ["live"] * quotes_each

    def book(self, desk):
        return self.books[desk.name]

    def sample(self, count):
        return self.rng.sample(self.pairs, count)

    def quote(self, name, lifetime=HOUR):
        bid, ask = self.rng.randrange(100), self.rng.randrange(100)
        return f"quote {name} 0.99{bid:02} 1.00{ask:02} {lifetime}"

    def quotes(self, desk, count):
        return [self.quote(self.rng.choice(self.book(desk))) for _ in range(count)]


def screen(pairs, *settings):
    """Connects a screen, and reads its first prices."""
    client = Client()
    client.start_screen(pairs, *settings)
    return client


def seconds_for(work):
    started = time.monotonic()
    work()
    return time.monotonic() - started


def sleep_until(moment):
    time.sleep(max(moment - time.monotonic(), 0))


class Crowd(contextlib.AbstractContextManager):
    """Has clients read all that they're sent, in a process of their own so as not to slow a desk.

    Each sends `requests(client)` in one write, reads the replies, and does it again. With
    `sends_ahead`, it doesn't wait for the replies. For each client, `counts` has how often it has
    read `marker`, and `first_seen` has when it first did.
    """

    LAST_REQUEST, LAST_REPLY = "why ZZY/ZZZ", b"error not_watched\n"

    def __init__(self, clients, marker, requests=lambda client: [], sends_ahead=False):
        self.clients, self.marker, self.sends_ahead = clients, marker.encode(), sends_ahead
        self.rounds = [requests(client) for client in clients]
        self.counts = multiprocessing.RawArray("q", len(clients))
        self.first_seen = multiprocessing.RawArray("d", len(clients))
        self.process = multiprocessing.get_context("fork").Process(target=self.run, daemon=True)
        self.process.start()

    def __exit__(self, *_):
        was_reading = self.process.is_alive()
        self.process.kill()
        self.process.join()
        assert was_reading, "a client was dropped"
        for client in self.clients:
            client.abort()

    def send_round(self, n):
        if self.rounds[n]:
            self.clients[n].send("\n".join([*self.rounds[n], self.LAST_REQUEST]))

    def keep_sending(self, n):
        while self.rounds[n]:
            self.clients[n].send("\n".join(self.rounds[n]))

    def run(self):
        selector = selectors.DefaultSelector()
        partial_lines = [b""] * len(self.clients)
        for n, client in enumerate(self.clients):
            selector.register(client.socket, selectors.EVENT_READ, n)
            if self.sends_ahead:
                threading.Thread(target=self.keep_sending, args=(n,), daemon=True).start()
            else:
                self.send_round(n)

        while True:
            for key, _ in selector.select():
                n, received = key.data, key.fileobj.recv(1 << 20)
                assert received
                lines, newline, partial_lines[n] = (partial_lines[n] + received).rpartition(b"\n")
                lines += newline
                if not self.counts[n]:
                    self.first_seen[n] = time.monotonic()
                self.counts[n] += lines.count(self.marker)
                if self.LAST_REPLY in lines:
                    self.send_round(n)

    def last_to_see(self, timeout=60):
        """Waits for every client to read the marker, and returns when the last one did."""
        deadline = time.monotonic() + timeout
        while not all(self.counts):
            assert time.monotonic() < deadline, f"a client never read {self.marker}"
            time.sleep(0.01)
        return max(self.first_seen)


@contextlib.contextmanager
def euro_on_many_screens(title, rng, watched, *settings):
    """Starts a server with a large market, and 200 screens that have EUR/USD among their pairs.

    One desk quotes just EUR/USD and EUR/CHF, which nothing else can price. This yields the market,
    that desk, the other desks, and the screens as a Crowd that looks out for EUR/USD's withdrawal.
    """
    with server(title) as (euro_desk, *desks):
        market = Market(rng, desks, currencies=246, quotes_each=100)
        for name in ("EUR/USD", "EUR/CHF"):
            assert euro_desk.ask(market.quote(name))[0][0] == "live"

        screens = [screen(["EUR/USD", *market.sample(watched - 1)], *settings) for _ in range(200)]
        with Crowd(screens, "no_price EUR/USD\n") as crowd:
            yield market, euro_desk, desks, crowd
