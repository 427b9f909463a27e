# Notes

## Open questions
None.

## Rules that must always hold
1. Nobody can make a profit by trading around the live quotes, or the prices on any one screen, and a quote is held back only if somebody could.
2. Each side of a price comes from the best chain of fresh quotes.
3. Rounding never works against the bank: a bid is rounded down and an ask up, once, from the exact rate.
4. After each batch, all that's on my screen comes from one moment's quotes, none of which had expired then, however slowly I read.
5. When a quote behind a price on my screen expires or is pulled, I'm sent a new price or a withdrawal at once, whatever my pace. It only waits for an `ack` that I owe, for room if I'm behind with my reading, and for its turn on a busy server. Waiting loses me nothing: old batches don't pile up, and the next one puts right all that expired, was pulled or changed meanwhile. However many quotes are expiring, my withdrawal or my `pull` comes about as soon as if they were being pulled.
6. When I ask why, I'm told the quotes that made the price on my screen.
7. Only a desk can change its own quotes.
8. Whatever the screens ask for, busy desks get about half of the server's time between them, whether or not they send ahead, and the screens get the rest.
9. However many screens are connected, a desk can sign in and pull its quotes, though it may have to try again (README.md, under A full server). No watching screen is dropped to make room.
10. If I acknowledge my batches, I'm never sent one while another is unacknowledged, unless I asked for it with `watch`.
11. A move happens whole or not at all. Every batch, price and list of quotes is from before all of it or after all of it, and its new quotes are never held back by the ones that it replaces or pulls. A move that's refused or never ended changes nothing.
12. My `ignore N` only hides small changes, and only from me. However slowly a price drifts, I'm sent it, at my pace, once it's N basis points from the one that I was last sent. Nothing changes for any other screen, or for any desk.

## Other rules
These are the ones that neither SPEC.md nor README.md gives.

**Quotes and prices**
- A lifetime counts from when the server takes the quote, so one that was delayed on its way goes live as if it were new. It's measured by a clock that changing the date doesn't move.
- A loop that only breaks even is allowed, and so is a quote whose bid equals its ask.
- A desk's new quote retires its last one even if the new one is held back. It's tried before any held quotes that this frees, and those are always tried oldest first.
- EUR/USD and USD/EUR count as different pairs.
- Quote ids start from 1 again after a restart.
- A pair has no price if either side, once rounded, is outside the range of prices.

**Moves**
- Quotes that have expired by a move's `end` don't count toward its quotas, and `move all` doesn't list them as pulled.
- Inside a move, a blank line and a `quote` or `pull` with the wrong number of words each count as another kind of line. Any such line gets `error bad_command` even if an earlier one was at fault. Lines at fault count toward the 200. A line that's too long gets `error line_too_long`.
- A move's minute counts from when the server reads `move`, and no later line or batch extends it. When it's up, the connection is closed with no message. A shutdown doesn't wait for an open move.
- A move belongs to its connection. What the same desk does on another one meanwhile comes before the move, so `move all` pulls those quotes too.

**Batches**
- A price is sent again when its quotes change, even if its numbers don't, though that's a small change for any `ignore` above 0. An empty batch is never sent.
- A screen's pace counts from when its prices were last worked out, even if nothing was worth sending then. So a change that follows an ignored one may wait for up to a whole pace, and so may one that a lower `ignore` lets through.
- `watch` lines only share a batch if they're next to each other, and the server reads them together. One that gets `bad_pair` or `too_many_pairs` doesn't break the run.
- While a screen is too far behind to be sent a batch, its requests are still carried out, and a `watch` still brings its batch at once. Any other batch follows within 50 ms of there being room.
- A batch that fell due while it waited for an `ack` stays due, even if the screen then slows its pace. After the `ack` it still waits for room, and for busy desks.
- The minute that a batch may wait for an `ack` only starts once one of the screen's own prices has had a change that it doesn't ignore, and the batch that a `watch` brings ends it. If the batch has become empty, or has only changes to ignore, when the minute is up, the screen stays. Otherwise it's closed with no message.

**A busy server**
- While desks are busy, a screen's batch or request waits for them, for about as long as the screens' last round took. That may stretch a screen's pace. Desks wait for busy screens in the same way.
- Every request on a connection that has signed in counts as a desk's, even `price` or `why`, and its batches count as a screen's. Signing in counts as a screen's request. An expiry counts as a desk's.
- A desk's 5 ms also start again after each line of a move. The server can't tell whether another request is coming, so while the desks are owed time it waits out the 5 ms even if none does.

**Connections**
- A first line that looks like an HTTP request is closed with no message, so a token can't end in a word such as `HTTP/1.1`.
- A client that's neither a desk nor watching anything is dropped after a minute's silence. Any client is dropped if it stalls for a minute partway through a line, or if its machine accepts nothing for a minute while the server has a reply or a batch waiting for room. A machine only accepts more once much of its buffer has been read, so that can happen to a screen that's reading very slowly.
- A client takes one of the connections that aren't kept for desks as soon as it connects, if there's one free, or else if one is free by its first request. It gives that up when it signs in.
- When only kept connections are left, even a first line that's malformed or too long gets `error full`. After that or a wrong token, the connection is closed without waiting for the client to stop sending.
