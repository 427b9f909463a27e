# One set of currency prices

This TCP server gives a bank one consistent set of currency prices. It has two kinds of client:
- A **desk** is a team of traders. It signs in, and sends a **quote** for each pair of currencies that it trades, such as EUR/USD. A quote has a **bid** at which the desk buys the first currency, an **ask** at which it sells it, and a lifetime.
- A **screen** is any client that watches prices, such as a salesperson's display. It's sent them in **batches**, at a pace that it chooses, and each batch comes from one moment's quotes.

A screen can watch a pair that no desk quotes. The server derives each bid and each ask from the best **chain** of up to three quotes, so quotes for EUR/USD and USD/JPY make a price for EUR/JPY. A better chain beats a direct quote, and the shorter of two equal chains wins. A price is replaced or withdrawn as soon as a quote behind it expires.

If a new quote would let someone profit by trading around a loop of currencies, it's **held** back, and makes no prices until that conflict ends. All other quotes are **live**.

## Running it
These commands build the server, and start it with one desk, called london. It runs until you press Ctrl-C.

    stet build
    DESK_TOKENS=london:london-0123456789abcdef tmp/main --listen 127.0.0.1:9000

`DESK_TOKENS` lists a `name:token` for each desk, separated by commas. Each name has to be one word. Use random tokens of 16 bytes or more. A token has to fit in a line, which allows 4,091 bytes, and may have spaces inside it. Screens don't sign in, they can see every desk's quotes, and nothing is encrypted, so listen only on a trusted network. Nothing is saved, so desks quote again after a restart.

Desks and screens all connect to that one port, and send lines of text. Any TCP client will do, such as `nc 127.0.0.1 9000`.

## An example
Start the server as above, and run `bash` in a second terminal. Then enter each line that's marked `$`. The quotes last for a day, so there's no hurry.

The first three lines define `london` and `sales`. Each sends a request on its own connection, and prints what comes back.

    $ ask() { echo "$2" >&$1; while read -r -t 1 line <&$1; do echo "$line"; done; }
    $ london() { ask 3 "$1"; }
    $ sales() { ask 4 "$1"; }

The desk connects, signs in and makes two quotes.

    $ exec 3<>/dev/tcp/127.0.0.1/9000; london 'desk london-0123456789abcdef'
    ok london
    $ london 'quote EUR/USD 1.0850 1.0852 86400000'
    live 1
    $ london 'quote USD/JPY 150.10 150.13 86400000'
    live 2

Its third quote is held, because a customer could sell a euro for 163.5 yen, and buy it back through dollars for less. So the desk pulls it.

    $ london 'quote EUR/JPY 163.50 163.55 86400000'
    held 3
    loop sell EUR/JPY 163.5 london 3
    loop buy USD/JPY 150.13 london 2
    loop buy EUR/USD 1.0852 london 1
    end
    $ london 'pull EUR/JPY'
    ok

A screen connects, watches EUR/JPY, and asks which quotes made its price.

    $ exec 4<>/dev/tcp/127.0.0.1/9000; sales 'watch EUR/JPY'
    ok
    batch 1 2027-01-08T09:30:21.593Z
    price EUR/JPY 162.8585 162.921076 86379197
    end
    $ sales 'why EUR/JPY'
    why EUR/JPY 162.8585 162.921076
    bid sell EUR/USD 1.085 london 1
    bid sell USD/JPY 150.1 london 2
    ask buy USD/JPY 150.13 london 2
    ask buy EUR/USD 1.0852 london 1
    end

When the desk pulls one of those quotes, the screen is sent a withdrawal without asking.

    $ london 'pull EUR/USD'
    ok
    $ head -n 3 <&4
    batch 2 2027-01-08T09:30:40.817Z
    no_price EUR/JPY
    end

Only the last word of each `batch` and `price` line varies. In a `batch` line it's the time, and in a `price` line it's the number of milliseconds that the price has left. Restart the server before you run the example again, or the quotes will have higher ids.

## What's proved and tested, in short
The compiler proves these things of the server's own record of the quotes and the screens, for every input:
- Nobody can profit by trading around the live quotes, or around the prices on one screen.
- Each bid and ask comes from its best chain, and rounding never narrows the gap between them.
- A screen's prices all come from one moment's live quotes, and its next batch is due by the time that any quote behind them expires.
- A connection only changes the quotes of the desk that signed in on it, and a [move](#moves) makes all of its changes or none.

Reading requests, checking tokens, writing replies and sending batches on time are only tested. So are the server's speed, and how it really behaves when it's full or busy, or a screen is slow.

To check it all, run `stet prove --thorough`, and then `stet test --thorough --scripts`. The details are under [What's proved](#whats-proved) and [What's only tested](#whats-only-tested).

## The protocol
A request is one line of up to 4,096 bytes, or several for a move. Replies come in order, and a batch may come between any two. A message that begins with `batch`, `held`, `moved`, `quotes` or `why` goes on until `end`.

| Request | Reply |
|-|-|
| `desk TOKEN` | `ok NAME`. The token is the rest of the line, less any white space around it. The next four need this first |
| `quote PAIR BID ASK MS` | `live ID`, or `held ID` and the profitable loop. It replaces the desk's last quote for that pair, and lasts for MS milliseconds (1 to a day) |
| `pull PAIR` | `ok`, once the desk's quote is removed |
| `move` or `move all`, some lines, and `end` | `moved`, and what became of each line. See [Moves](#moves) |
| `quotes` | The desk's own quotes, each as `quote ID PAIR BID ASK` and `live` or `held` |
| `price PAIR` | `price PAIR BID ASK MS` or `no_price PAIR` |
| `watch PAIR…` | `ok`, and then a batch with any pairs that are new. `watch` lines that arrive together may share one batch, which comes before the reply to any later request of another kind |
| `unwatch PAIR…` | `ok` |
| `pace MS` | `ok`. It's the least time between ordinary batches, from 10 ms to a day, and starts as a second |
| `ignore N` | `ok`. A change of under N basis points, from 0 to 100, no longer brings a batch. See [Small changes](#small-changes) |
| `ack N` | `ok`. It says that the screen has applied batch N and all before it. See [Slow screens](#slow-screens) |
| `why PAIR` | The price that this screen was last sent, and the trades behind its bid and its ask |

- **A pair** is two codes of three capital letters. **A price** has up to ten decimal places, and is above 0 and at most 100,000,000.
- **A batch** has a `price` or `no_price` line for each watched pair that has changed. Apply it as a whole, at `end`. Each price is good for MS milliseconds from the batch's time, so a screen that's behind can tell when to drop it. That time is the moment whose quotes made the batch, which on a [busy server](#speed) may be a little before it's sent.
- **A batch doesn't wait for the screen's pace** if a quote behind one of its prices expires, is pulled, or is replaced by one that's held or has expired. If a live quote replaces it, the screen hears at its own pace, or when the old quote would have expired if that's sooner.
- **A screen that's cut off should drop all of its prices.** A shutdown withdraws nothing, and the quotes behind them may be gone.
- **A desk should pull a held quote that it didn't mean.** The server can't tell which of two conflicting quotes is the mistake. A held quote goes live by itself once the conflict ends, without its desk being told, and a quote outlives its desk's connection.
- **A `price` reply** has no time of its own, and may be sent along with later replies, so count its MS from when you asked.
- **A trade** says whether the customer sells or buys the pair's first currency, and then gives the pair, the price, the desk and the quote's id.
- **A refusal** is `error WORD`, and changes nothing. The words are `bad_pair`, `bad_price`, `bid_above_ask`, `bad_duration`, `bad_threshold`, `repeated_pair`, `not_a_desk`, `no_such_quote`, `not_watched`, `no_such_batch`, `too_many_quotes` (100 for a desk), `too_many_currencies` (250 in all) and `too_many_pairs` (1,000 for a screen). After `bad_command`, `bad_token`, `try_later`, `line_too_long` or `full`, the connection is closed.

## Moves
A desk that changes several quotes one at a time can have its new ones held back by its own old ones. A move changes them all in one moment. It's `move`, up to 200 `quote` and `pull` lines, and `end`, and has one reply.

    > move
    > quote EUR/USD 1.0860 1.0861 60000
    > quote EUR/JPY 163.01 163.03 60000
    > pull GBP/USD
    > end
    moved
    live 4
    live 5
    no_quote GBP/USD
    end

`move all` also pulls each of the desk's quotes that the move doesn't name, live or held. With no lines, it takes the desk out of the market.

- **Until `end`,** nothing changes. Quotes still expire and batches still go out, to this connection too. A move is forgotten if its connection closes, and the connection is closed if a move is still open after a minute.
- **At `end`,** the old quotes go. The new ones take the next ids in line order, and their lifetimes start. Each in turn goes live or is held, and then the quotes that were already held are tried again, oldest first. Screens treat all of that as one change.
- **The reply** has `live ID`, or `held ID` and its `loop` lines, for each quote, and `pulled PAIR` or `no_quote PAIR` for each pull. For `move all`, a `pulled PAIR` follows for each unnamed quote that went, in order of id. There's just one `end`.
- **A refused move** changes nothing and uses no ids. After `end`, it gets `error WORD N` for the first line at fault, counting from 1 after `move`. A good line that names a pair again is `repeated_pair`. If every line is good, the quotas are judged on what the move would leave, and their errors have no number.
- **Any other kind of line,** or a 201st, gets `error bad_command` at once. So a desk that acknowledges batches on the same connection has to keep its `ack` until after `end`.

## Small changes
After `ignore N`, a screen isn't sent a batch that would have only small changes. A change is small if the pair's bid and ask have each moved by less than N basis points (0.01% each) of those that this screen was last sent, so a slow drift adds up. A change of just N isn't small, and nor is gaining or losing a price.

N covers all of the connection's pairs, and starts as 0, which ignores nothing. Lowering it brings any ignored change that's no longer small, at the screen's pace. `price` still gives the current price, and `why` explains the one that the screen kept.

A small change is still sent in two cases:
- **A batch is going out anyway,** for a larger change or a new pair. It has every pair that has changed, so that the whole screen comes from one moment's quotes.
- **A quote behind one of the screen's prices expires,** even if it has been replaced, or its desk is left with no live quote for that pair, as after a `pull`. That brings a batch at once. So if the quotes last for 5 s, expect a batch at least every 5 s, as the MS of a price runs out.

## A full server
The number of connections depends on the limits on open files and memory. With 1,024 files it's 704. Two for each desk in `DESK_TOKENS` are kept as one pool for all the desks, though never more than half of the total. Once the others are taken, a newcomer whose first request isn't `desk` gets `error full` and is closed. No watching screen is dropped to make room.

A desk should send `desk TOKEN` as soon as it connects, and try again if it gets `full`. These can still keep it out:
- **Clients that haven't finished a first line.** When no connection at all is free, each gives way to a newcomer once it has had 20 ms. While 50 of them kept reconnecting, a fifth to a half of a desk's tries got in.
- **Other desks,** which may use the whole pool. A connection that died without closing counts for up to 200 s.
- **Clients that were let in, and go on sending after they're closed for an error.** Each holds its connection for up to 8 s more.
- **Screens at the desk's own public address.** The listener limits one such address to half of the connections. It doesn't limit private ones.

## Slow screens
**A screen should acknowledge its batches:** send `ack 0` first, and `ack N` once it has applied batch N. However slowly it reads, it then stays within one batch of the server.

- The first `ack` that's accepted turns acknowledging on for the rest of the connection. N is a whole number from 0 to that of the last batch sent, or the reply is `error no_such_batch`. Repeating an `ack`, or giving a lower N, changes nothing.
- While the last batch is unacknowledged, no other is sent, even for an expiry or a pull, except the one that a `watch` of new pairs brings. Requests are still answered, and `why` is about the last batch sent.
- A batch that fell due meanwhile follows the `ok` at once, from the quotes of that moment.
- A screen is dropped once a batch that's due has waited a minute for an `ack`.

A screen that doesn't acknowledge, and reads more slowly than its batches come is behind by whatever is on its way to it, and a withdrawal can't overtake that. The server keeps its own share small: it doesn't take a batch while more than 8 KB has yet to reach the screen's machine, so the screen skips the prices in between. But it can't see what's waiting unread in that machine's receive buffer, so **such a screen can still be reading prices that have expired.**

A screen that watched 56 busy pairs at `pace 10`, and read 20 kB a second, stayed within 0.2 s if it acknowledged. If it didn't, it stayed about 7 s behind with Linux's usual 128 KB buffer, and 0.7 s behind with `SO_RCVBUF` set to 4,096. With the usual buffer, one that read 1 kB a second was two minutes behind, and one that read half of that was dropped. Linux may grow a buffer to megabytes if it isn't set. Whether or not you acknowledge, drop each price when its MS is up. The 8 KB limit needs a system that reports unacknowledged bytes, as Linux and macOS do.

## What's proved
The proofs are about the server's own record of the quotes, and of what each screen has. Reading a request, and sending the right text on time, are [only tested](#whats-only-tested).

**Quotes**
- No loop of trades through the live quotes makes a profit, however long it is. A quote is only held back while it would make such a loop.
- No loop through the rounded prices that one screen has after a batch makes a profit either. That doesn't cover two screens, or a screen and a `price` reply. Those can be from different moments, and so can show a profit between them.
- Making or pulling a quote adds no other quote, and removes only that desk's last one for the pair and those that have expired. Every other live quote stays live.
- The market refuses a quote only if it's over a quota, and that changes nothing.
- A desk's `live` or `held` is true of the quote that it made, and so is the loop that goes with `held`. The list behind `quotes` has just that desk's quotes, each truly marked.
- A quote is only made or pulled for the desk that last signed in on that connection. Checking the token is only tested.

**Moves**
- In one step, a move adds its new quotes and removes the desk's quotes for the pairs that it names, or all of them for `move all`. Nothing else goes unless it has expired, and every other live quote stays live. No quote is left held back by one that the move removed.
- Each line has its outcome, in order. Each `live`, `held` and loop is true, a pair is only `pulled` if the desk had a quote for it, and only `no_quote` if it hadn't. The ids, and that `move all` lists each unnamed quote once and in order, are only tested.
- The market refuses a move only if it would be left over a quota, and that changes nothing.
- A move is only carried out after a line that was read as `end`, and if no line was found at fault. Telling those lines apart is only tested.
- To a screen, a move is one change, and a live quote that it replaces with a live one doesn't count as pulled. That leaves out a move that comes just as a quote expires.

**Prices**
- The prices that are taken for a batch or a `price` reply, and kept for `why`, all come from the quotes that were live at one moment, none of which had expired then. That moment is the present, with one exception. If every quote was fresh when the current [round](#speed) began, or at the last change or pricing if that was later, and one has expired since, then it's that earlier moment. Reading the clock, and that the round began no earlier than the request, are only tested.
- Each side comes from a real chain of up to three of those quotes, and no other such chain is better. Each pair that was asked for has a price whenever its best chains' rates are in range.
- A bid is its chain's exact rate rounded down to ten places, and an ask is rounded up. A bid is never above its ask.
- A watched pair is only left out of a batch if the screen has that same price, from the same quotes.

**When a batch is due**

A *check* is when the server works out a screen's prices, whether or not it sends them. A quote is *lost* once its desk has been left with no live one for that pair, as after a `pull`, even if it has quoted again since.
- A batch is due by the time that any quote behind the screen's prices expires.
- It's due at once if a pair is newly watched, or a quote behind a price is lost.
- After any other change to the live quotes, it's due within one pace of the last check. Only the two rules above make it due sooner than the pace.

What's proved is how that time is worked out, given that the screen's prices came from this server's quotes. That the batch then goes out is only tested, and it may wait for a screen that [reads slowly or owes an ack](#slow-screens), or for [busy desks](#speed).

**Ignoring**
- However many changes a screen has ignored, each bid and ask at its last check was the same as the one that it has, or less than N basis points from it, compared exactly. Gaining or losing a price is never ignored.
- When a screen lowers N, the changes that it ignored make a batch due again.
- Ignoring a change leaves all of the screen's prices as they were, so they still come from one moment's quotes.
- Nothing is ignored if a pair is newly watched, or a quote behind the screen's prices has expired. The server also looks for a lost quote first, and ignores nothing if it finds one.

**Acknowledging**
- Once a screen acknowledges, no batch is made for it while its last one is unacknowledged, unless a `watch` has added a pair.
- An `ack` is accepted just when its number is from 0 to that of the last batch, and is never taken back.
- The batch that follows an `ack` has all that changed while it waited.

**Connections**
- By the server's count, clients that haven't signed in always leave two connections for each desk, or half of all the connections if that's fewer. The count only refuses such a client when just those are left.

**Sharing the core**
- By the server's count of the time that each has had, the desks aren't picked for a round ahead of waiting screens that have had less, nor the screens ahead of such desks. A desk that was just answered holds the screens back too, if they're over 5 ms ahead. Counting the time is only tested.

The proofs don't say that a request finishes, or how soon. One that [takes too long](#speed), or in which a number overflows or is out of range, ends its connection.

## What's only tested
- **The way from a line to the market, and back:** parsing a request, passing on its pairs and numbers (prices, a lifetime, a pace, or the N of `ignore` or `ack`), collecting a move's lines and numbering its fault, and writing out a reply or a batch, apart from the word `live` or `held` for a single quote.
- **Sending on time:** reading the clock, waking a connection when a quote changes or expires, and sending the batch once it's due or its `ack` has come. Waits of over a minute are tested by slow/long_wait.py, which has to be run by hand.
- **Getting into a full server:** counting each client in and out, the number of connections that there really are, and making room (test/full_server.py, test/crowds.py, and slow/slow_line.py by hand).
- **An open move:** that others are served meanwhile, and that it's closed after a minute.
- **`ignore`:** that no batch is sent when every change is small, and that other screens and desks aren't affected.
- **Sharing the core:** that desks and screens each get about half (src/turns.tests, test/shares.py and test/busy_screens.py), that expiries are about as prompt as pulls (test/expiries.py), and that a batch gives the time of its moment (src/feed.tests). slow/busy_market.py has closer limits on time, and has to be run by hand on an idle machine.
- **`watch`:** that lines which arrive together share a batch, and where it comes among the replies.
- **`why`** answers with the price that the screen has. Its chains are proved, but not that the right one is looked up.
- **Slow screens,** including the minute's wait for an `ack`, both on the simulated network and on real sockets (test/slow_screen.py).
- Refusing what's over a quota, which of several new or held quotes goes live first, that the shorter of two equal chains wins, and that the search for a loop ends.

src/model.tests compares holding and pricing with a brute-force model, across the whole range of prices. src/mirror.tests runs the whole server on drawn mixes of quotes, pulls, moves, expiries, `watch`, `unwatch`, `pace`, `ignore` and `ack`, one event at a time, and checks each reply, batch and `why` against that model. Events that coincide are tested in fixed scenes, in src/main.tests. test/largest.py runs the built server at its largest sizes, and compares its prices with Python's fractions. test/follow_market.py has a desk make 200 moves, a line each millisecond, while screens watch.

## Speed
It runs on one core. The *small market* here has 200 quotes in 40 currencies, and the *large market* has 2,000 in 250. In the small one, with 200 screens that each watch 30 pairs four times a second, it took about 6,900 quotes a second. In the large one, a batch of 1,000 pairs takes about 0.1 s, and replacing a quote that blocks 1,000 others took 0.6 s. Other clients wait meanwhile, even for a withdrawal.

Desks and screens are served in rounds. All the screens that are waiting have a turn, or all the desks do, and a round isn't interrupted. The screens in a round share most of the work of pricing, so a request or a withdrawal waits for a round or two. In the large market, a `pull` took up to 0.3 s beside 200 busy screens of 500 pairs, and 1.7 s beside 680 of 1,000 pairs.

When both are busy, desks and screens get about half of the time each, whatever the screens ask for. **A desk counts as busy if it sends its next request within 5 ms of a reply.** One that takes longer than that should send ahead, or it may get just one request in for each round.

| Market | Load | Result |
|-|-|-|
| Large | 40 screens of 500 pairs at `pace 10`, and a desk that sends 50 quotes a second | The desk was at most 0.2 s behind |
| Small | 200 screens that keep asking `why` of 1,000 pairs, and the same desk | It was at most 0.2 s behind |
| Large | One screen of 500 pairs at `pace 10`, and a desk that waits for each reply | 100 quotes took 0.5 s, against 0.2 s alone |
| Small | 200 screens of 30 pairs at `pace 10`, and the same desk | 1,000 quotes took 0.35 s, against 0.2 s alone |
| Large | 200 screens of 500 pairs, and 20 expiries a second | The last withdrawal was 0.4 s late, and a `pull` took 0.15 s |
| Large | 1,000 `watch` lines in one write, beside 50 quotes a second | All the prices came in 0.4 s |

Each batch prices the whole screen. So a screen should send all of its `watch` lines without waiting for replies, and with no other request between them. `ignore` saves sending prices, but not working them out.

A move takes about as long as its quotes would one by one, but nobody else is served once its `end` has been read. One of 100 quotes took 0.015 s in the small market, and 0.2 s in the large one. When 19 desks all sent such moves into the large market at once, another client waited up to 2.8 s, as a withdrawal would.

Long chains are far slower. With 250 currencies quoted in one line, each against the next, a quote took up to 0.3 s, and pulling one that blocked 1,600 others took 8 s. With each link quoted six times, a move of 100 quotes took 2 s. A request that needs over 10 s changes nothing and has its connection reset, so in such a market **a `pull` or a move can fail and leave the old quotes live.**
