# Reviews

The four bugs below have since been fixed, and so has the token with a space in it. The owner has settled the other questions with no change of behavior, and README.md and NOTES.md say what holds.

## 2027-01-07, at d291b50
Two bugs, both against rule 8 of NOTES.md, and both seen on the built server. No wrong price, wrong hold or mixed batch was found.

**Tried:** 8,400 random quotes, pulls and moves by three desks, with four screens using `ignore`, `ack` and `why`, against a separate model in exact fractions. Odd and huge numbers, lines at the size limit, bad text, pipelined and half-closed connections, strangers, repeated pulls, and expiry at a day's pace. Desks under several kinds of load from screens, with up to 2,000 quotes and 200 screens of 1,000 pairs. Waits of a minute and a full server weren't tried.

### Bugs
In both, the desks' quotes are for random pairs, with bids of 0.99xx, asks of 1.00xx and an hour's lifetime, so all go live. Screens read all that they're sent.

**1. Screens that ask `why` starve the desks, so a `pull` comes many seconds late.**
- **Input:** four desks have 50 quotes each, in 40 currencies. 200 screens each watch 1,000 pairs at the default pace. Each sends `why` for all of its pairs in one write, reads the answers, and does it again. One desk sends 50 quotes a second for 20 s, without waiting for replies, and then a `pull`.
- **Right answer:** the desk keeps up. It needs under 1% of the server, and rule 8 gives it about half, "however much the screens ask for". When the same screens only watch, no reply takes over 0.01 s.
- **What it did:** the desk fell up to 15 s behind, and its `pull` was answered after 13.6 s. Until then the quote stayed live, and each late quote went live with its whole lifetime. Screens need no token to do this.
- **Smaller:** 1,000 quotes in one write take 0.12 s alone, so should take about 0.25 s. They took 2.8 s beside 20 such screens, and 1.3 s beside 200 that watch 100 pairs each. Beside the 200 large ones, only 683 were done after 26 s.

**2. A desk that waits for each reply gets a few percent of the server, beside ordinary screens.**
- **Input:** 20 desks have 100 quotes each, in 250 currencies. One screen watches 500 pairs at `pace 10`, and asks for nothing more. A desk sends 100 quotes, each as soon as the last is answered, as in README.md's example.
- **Right answer:** about 0.35 s, since they take 0.17 s alone. The desk has a request waiting nearly all of the time, so rule 8 gives it about half. Nothing tells desks to send ahead, though the same quotes in one write took 0.5 s.
- **What it did:** it took 10 to 11 s, which is under 2% of the server, and ten quotes a second. A desk that has more than that to send falls ever further behind, with its old prices live. With 30 pairs on the screen it took 2.3 s.
- **At a bank's size:** with 200 quotes in 40 currencies, and 200 screens of 30 pairs at `pace 10`, 1,000 such quotes took 3.3 to 4.4 s, against 0.15 s alone. At `pace 250` there was no delay.

### For the owner to decide
Each was tried, and all but the last follow from what README.md or NOTES.md says.
- **A screen that ignores changes can show a profit against the current price.** After `ignore 100`, one kept EUR/USD 1.25 1.2505 while `price` gave 1.26 1.2605. Buying from that screen and selling at the current price makes 0.76%. That can last until the replaced quote would have expired, which may be a day. Is rule 1 only meant for one screen at a time?
- **A desk that has gone can hold the market at its old price.** One quoted 1.26 1.2605 for a day, and disconnected. Another's 1.30 1.31 was held back, and `price` still gave 1.26. Nobody else can pull that quote.
- **A market of long chains can stop the server.** With 250 currencies in one line, and a quote that held back 2,000 others, its `pull` was reset after 10 s and it stayed live. README.md warns of that, but not of its expiry: a screen that showed it got no withdrawal, and was reset 27 s after the quote expired. Only desks can build such a market.
- **A slow screen that doesn't acknowledge reads expired prices.** One that read 20 kB a second was 7 s behind, on quotes that lasted 1 s.
- **`ignore` hides less when lifetimes are short.** The same price, repeated ten times a second with a lifetime of 1 s, still brought a batch each second at `ignore 100`.
- **An `ack` inside a move closes the connection,** and the move is lost, with its pulls.
- **A large screen's own requests are slow.** With bug 2's market and screen, and a desk that kept quoting, 100 `why` lines in one write took 11 s. For a screen that owed an `ack`, they took under 0.01 s.

## 2027-01-07, at e6e2f54
A second review of the same code, which looked where the first didn't. Two more bugs, both seen on the built server, and both in large markets. No wrong price was found. The two bugs above are still open, and weren't tried again.

**Tried:** how late withdrawals come under load, with many quotes expiring, being pulled or being replaced. Desks with tight spreads that follow a drifting or jumping market. Two minutes of racing desks (90,000 quotes that lasted 1 to 400 ms) and screens that split and pipelined their lines, with 140,000 `why` answers checked for the price on the screen, its rounding and its MS, and no growth in memory. The one-minute limits on silence, part of a line, an `ack` and a move, alone and together. A full server of 696 screens, beside clients that kept retrying with a `watch`, a bad line or a wrong token. 15,000 quotes in one write, odd `DESK_TOKENS`, a paused process, and a restart during a move. Public addresses, a limit on memory, and the minute for a client that reads nothing weren't tried.

### Bugs
In both, the desks' quotes are for random pairs, with bids of 0.99xx, asks of 1.00xx and an hour's lifetime unless another is given, so all go live. Screens watch random pairs at the default pace, and read all that they're sent.

**1. While quotes expire one after another, withdrawals come up to 29 s late, and a desk can't pull.** That's what happens when desks that were quoting steadily lose their connections.
- **Input:** 19 desks have 100 quotes each, in 246 currencies, and a 20th quotes EUR/USD and EUR/CHF. 200 screens each watch 500 pairs, among them EUR/USD, and send nothing more. The 20th desk quotes EUR/USD again, for 15 s. Eight others at once replace their quotes with ones that last 10,000, 10,050, 10,100 ms and so on, so that 20 expire each second for 40 s, and then they're silent. At 16 s, the 20th desk sends `pull EUR/CHF`, which is the only request from then on.
- **Right answer:** each screen gets `no_price EUR/USD`, and the desk gets `ok`, within about a second. SPEC.md says that a price is withdrawn "as soon as any quote behind it expires". Rule 5 lets that wait for busy desks, but there are none, and rule 8 gives a waiting desk half of the time. The server can do it: when the 800 quotes were pulled at those same moments instead, the last withdrawal took 0.43 s, and the `pull` 0.28 s.
- **What it did:** in 13 runs, the last screen's withdrawal was 9 to 29 s late, and a typical screen's about 10 s. The `pull` took 7 to 24 s. In one run, a batch arrived 22 s after the time in its own first line.
- **Smaller:** with 30 pairs on each screen, and 60 expiries a second, the last withdrawal was 3 to 6 s late and the `pull` took 3 to 6 s, against 0.18 s and 0.02 s with pulls. With those screens and only 40 currencies, withdrawals were within 0.1 s.

**2. A screen that sends one `watch` for each pair takes minutes to start.**
- **Input:** 20 desks have 100 quotes each, in 250 currencies, and one sends 50 quotes a second. The only screen sends 1,000 lines of `watch PAIR`, each for a new pair, in one write.
- **Right answer:** it has all of its prices within a few seconds, since each batch only has to bring one new pair and what has changed. The same pairs in two long lines took 0.2 to 0.4 s, and the same 1,000 lines took under 0.8 s while the desk was quiet. Nothing tells a screen to put its pairs on one line.
- **What it did:** it took 96 s, and 144 s in a second run. The first 100 pairs took 3 to 4 s, and the first 500 took 41 to 73 s. In 40 currencies, all 1,000 took 26 s.

### For the owner to decide
Each was tried. The first three follow from what README.md or NOTES.md says.
- **A mistyped quote that was held back can take over the market.** One desk had EUR/USD 1.25 1.2505, and another's 12.5 12.505 was held. When the first expired, the mistake went live. The first desk's next 1.25 1.2505 was then held, and `price` gave 12.5. The desk that was told `held` isn't told that its quote went live. Should a held quote have to be sent again?
- **A shutdown withdraws nothing.** A screen was closed with no message, holding a price that README.md calls good for another day, and the restarted server had no such price. Should README.md tell a screen to drop all of its prices when it's cut off?
- **A small jump holds back most new quotes, and is slow.** 20 desks had 100 quotes each in 40 currencies, with spreads of 2 basis points, and each currency moved by about 5. As the desks quoted again in turn, four fifths of the new quotes were held at first. It took 4 to 7 s for all to be live, or 3 s with moves.
- **A token with a space in it is accepted at startup,** but its desk gets `error bad_command` when it signs in.
