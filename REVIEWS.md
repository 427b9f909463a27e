# Reviews

## 2027-01-07, at d291b50
Two bugs, both against rule 8 of NOTES.md, and both seen on the built server. No wrong price, wrong hold or mixed batch was found.

**Tried:** 8,400 random quotes, pulls and moves by three desks, with four screens using `ignore`, `ack` and `why`, against a separate model in exact fractions. Odd and huge numbers, lines at the size limit, bad text, pipelined and half-closed connections, strangers, repeated pulls, and expiry at a day's pace. Desks under several kinds of load from screens, with up to 2,000 quotes and 200 screens of 1,000 pairs. Waits of a minute and a full server weren't tried.

### Bugs
In both, the desks' quotes are for random pairs, with bids of 0.99xx, asks of 1.00xx and an hour's lifetime, so all go live. Screens read all that they're sent.

**1. Screens that ask `why` starve the desks, so a `pull` comes many seconds late.**
- **Input:** four desks have 50 quotes each, in 40 currencies. 200 screens each watch 1,000 pairs at the default pace. Each sends `why` for all of its pairs in one write, reads the answers, and does it again. One desk sends 50 quotes a second for 20 s, without waiting for replies, and then a `pull`.
- **Right answer:** the desk keeps up. It needs under 1% of the server, and rule 8 gives it about half, "however much the screens ask for". When the same screens only watch, no reply takes over 0.01 s.
- **What it did:** the desk fell up to 15 s behind, and its `pull` was answered after 13.6 s. Until then the quote stayed live, and each late quote went live with its whole lifetime. Screens need no token to do this.
- **Smaller:** 1,000 quotes in one write take 0.12 s alone, so should take about 0.25 s. They took 2.8 s beside 20 such screens, and 1.3 s beside 200 that watch 100 pairs each. Beside the 200 large ones, only 683 were done after 26 s.

**2. A desk that waits for each reply gets a few percent of the server, beside ordinary screens.**
- **Input:** 20 desks have 100 quotes each, in 250 currencies. One screen watches 500 pairs at `pace 10`, and asks for nothing more. A desk sends 100 quotes, each as soon as the last is answered, as in README.md's example.
- **Right answer:** about 0.35 s, since they take 0.17 s alone. The desk has a request waiting nearly all of the time, so rule 8 gives it about half. Nothing tells desks to send ahead, though the same quotes in one write took 0.5 s.
- **What it did:** it took 10 to 11 s, which is under 2% of the server, and ten quotes a second. A desk that has more than that to send falls ever further behind, with its old prices live. With 30 pairs on the screen it took 2.3 s.
- **At a bank's size:** with 200 quotes in 40 currencies, and 200 screens of 30 pairs at `pace 10`, 1,000 such quotes took 3.3 to 4.4 s, against 0.15 s alone. At `pace 250` there was no delay.

### For the owner to decide
Each was tried, and all but the last follow from what README.md or NOTES.md says.
- **A screen that ignores changes can show a profit against the current price.** After `ignore 100`, one kept EUR/USD 1.25 1.2505 while `price` gave 1.26 1.2605. Buying from that screen and selling at the current price makes 0.76%. That can last until the replaced quote would have expired, which may be a day. Is rule 1 only meant for one screen at a time?
- **A desk that has gone can hold the market at its old price.** One quoted 1.26 1.2605 for a day, and disconnected. Another's 1.30 1.31 was held back, and `price` still gave 1.26. Nobody else can pull that quote.
- **A market of long chains can stop the server.** With 250 currencies in one line, and a quote that held back 2,000 others, its `pull` was reset after 10 s and it stayed live. README.md warns of that, but not of its expiry: a screen that showed it got no withdrawal, and was reset 27 s after the quote expired. Only desks can build such a market.
- **A slow screen that doesn't acknowledge reads expired prices.** One that read 20 kB a second was 7 s behind, on quotes that lasted 1 s.
- **`ignore` hides less when lifetimes are short.** The same price, repeated ten times a second with a lifetime of 1 s, still brought a batch each second at `ignore 100`.
- **An `ack` inside a move closes the connection,** and the move is lost, with its pulls.
- **A large screen's own requests are slow.** With bug 2's market and screen, and a desk that kept quoting, 100 `why` lines in one write took 11 s. For a screen that owed an `ack`, they took under 0.01 s.
