# Reviews

## 2027-01-09, at 6c3d9a8
I found no plain bug. The nearest is the first item for the owner, where two parts of NOTES.md disagree.

### What I tried, on the built server
- SESSION, COMPARE and SHRINK against a separate model of README.md's and NOTES.md's rules, on 49,000 random sessions of up to 40 panels. They had every rule and option, ties, wobbles, jumps, breaks and shuffled events. Every line agreed.
- Strangers, wrong tokens, lines cut off by a hang-up, lines at the size limit, odd numbers and rules, Korean and emoji names, names that begin with one another, and a session of 100,000 batches.
- Thirty kills and shutdowns while eight gateways raced to send the same sessions and a report ran. All 4,650 confirmed sessions were kept, and each counted once.
- Data files cut short, damaged or removed, a folder replaced in use or reached through a link, and two servers on one folder. It refused, or answered rightly, except in item 5.
- The largest sessions, twelve reports at once, and requests queued behind a report of four minutes. `pace:N` was about as fast as `seconds:N`, or faster. For five-minute sessions at 60 scrolls a second, SHRINK took 60 s a thousand with `pace:10` and 120 s with `seconds:10`, where README.md says about 50.

### For the owner to decide
Each episode is forty panels of `1000:100000`, with a screen of 1000.

1. **Future scrolling reaches `pace:N` through a screen that stayed blank.** Take `cached:2 cached:3 download:1:10000:10100:100000 scroll:10000:1000`, ending at 11001. With a last event of `scroll:11000:1100`, `pace:10` wastes 100,000 bytes. With `scroll:11000:2000` it wastes 901,000, though the one millisecond after that scroll can bring only 1,000. `seconds:10` wastes 1,000 in both. SPEC.md and rule 3 in NOTES.md say that what's begun never depends on future scrolling. But NOTES.md also has a replayed reader read such a screen at their pace, which is the whole session's, and lets `pace:N` see that time. Is that an allowed exception to rule 3?
2. **If a session has no pace, a wait does shorten `pace:N`,** though README.md says that it doesn't. With `cached:2 download:1:3000:3100:100000 scroll:3000:1000`, ending at 12000, `pace:20` wastes 700,000. Make the blank 17 seconds longer, and it wastes 200,000. SESSION gives no pace for either, and `screens:1` wastes 100,000. As NOTES.md has it, the replayed reader stays as long as they really waited, and the rule takes that for reading.
3. **One missing row of pixels can multiply the waste of `pace:N`.** With `cached:1 scroll:1:1 download:2:2800:2900:100000 scroll:3000:1000`, ending at 9000, the reader spends three seconds on a screen, but only a tenth of a second counts as reading. The pace is 9,901 and not 334, and `pace:2` wastes 2,000,000. The replayed reader also has just that tenth, under every rule. README.md warns of the faster pace, but not of what it does to COMPARE.
4. **A fling that's reported smoothly isn't a jump.** After two screens at 250 pixels a second, skipping ten screens in one scroll leaves the pace at 250. The same skip in twenty scrolls, 16 ms apart, makes it 976, and `pace:10` wastes 1,000,000 and not 600,000. (Panels 1 to 13 came by 1300 ms, the skip is at 13300, and the end at 20000.) So for apps that report 60 scrolls a second, README.md's "isn't stretched by a jump" rarely applies. It names this limit only for moves back.
5. **After a kill, a journal that's been cut short is accepted.** I confirmed 200 sessions, killed the server, and cut data/state.1 in half, as a bad copy might. It started and reported 93 closed sessions, and its log spoke only of 52 bytes being removed. After a clean stop, the same cut is refused. This is the store library's way.

These limits are already in README.md or NOTES.md, and are as they say:
- One very quick picture can set the speed alone. With a download of 0 ms and then one that's cut off, 8 s of real waiting replays as 5 ms.
- A download that's reported twice doubles both the bytes and the speed, and one that's reported in two parts never arrives.
- A report that the publisher hangs up on keeps its core. Ten of them took a one-second COMPARE to 14 s.

## 2027-01-09, at bce28a6
This review looked where the one above didn't. I found one small bug, and no lost data. The five items above are still open.

### The bug
**A scroll at the very end of a session is left out of its pace.** README.md tells a gateway to end a vanished app's session at its last sign of life, which will often be a scroll, and CLOSE accepts that.

    EPISODE e 1000:100000 1000:100000 1000:100000
    OPEN e ann 1000
    EVENTS e ann 1 cached:1 cached:2 cached:3 scroll:1000:1000 scroll:9000:2000
    CLOSE e ann 1 9000

- **The right answer** to `SESSION e ann` is `pace pixels_per_s=223`. She scrolled down 2,000 pixels in 9 seconds on finished screens. Neither scroll is a move back or a jump, and neither look is blank or a break, which are all that README.md and NOTES.md leave out.
- **The program gave** `pace pixels_per_s=1000`. If the session ends at 9001, it gives 223. A reader whose only scroll is at the end gets `unknown`.
- **It reaches COMPARE** where a screen stayed blank. On forty panels of `1000:100000`, take `cached:2 cached:3 download:1:15000:16000:100000 scroll:15000:1000 scroll:19000:2000`. Ending at 19001, the pace is 250 and `all` wastes 800,100 bytes. Ending at 19000, the pace is `unknown`, and `all` wastes 1,800,000 where 800,000 is right.

It's one look in a session, so it matters mainly for short ones.

### For the owner to decide
These follow NOTES.md's rules, but README.md doesn't give them among its limits. The screen is 1000.

1. **Time in a queue is taken for latency, so reporting first bytes can ruin a replay.** An app asks for forty panels of `1000:100000` at once, and they come in turn, as they may on one HTTP/2 connection: `download:1:0:500:100000:0 download:2:0:1000:100000:500`, and so on. The reader moves one screen at 3500 and every 3 s after that, and leaves at 120500. They waited 500 ms. The latency comes out as 9,500 ms, so `all` replays as 283,000 ms of waiting, and `all+parallel:16` as 17,500. With the first bytes left off, `all` gives the true 500. Should a gateway give START as the time that a request left the queue, or should latency leave such waits out?
2. **An app that fetches several at once gets too low a speed if some are cut off.** They took a share of the connection, but their bytes are left out, as rule 7 asks. On `1000:100000 1000:400000 1000:400000 1000:400000`, take `download:1:0:1000:100000 download:2:0:3000:366666 download:3:0:3000:366666 download:4:0:3000:366666`, ending at 3000. The phone received 400,000 bytes a second throughout, and SESSION says 100,000. `all+parallel:4`, which is what the app did, replays its 1,000 ms of waiting as 4,000. For simulated phones of this kind, COMPARE overstated the waiting by up to 34% when readers skimmed, and 44% when they left early.
3. **Scrolling below the last panel counts as reading.** On two panels of `1000:100000`, `download:1:0:1000:100000 download:2:1000:2000:100000 scroll:5000:1000 scroll:9000:2000`, ending at 12000, has a pace of 250. Add ten more screens, 200 ms apart, as when a reader flicks through the comments, and it's 1,200. A screen with no panel on it is taken as finished. Should it be left out, or should apps stop reporting there?

### What I tried, on the built server
- 600 sessions from simulated phones whose true waiting under six rules was known, with readers who step, scroll smoothly, skim or leave early. SESSION's waiting was always exact. For apps that fetch one at a time, COMPARE's totals were within 8%, and mostly within 1%.
- A million sessions of one episode, from 200 gateways at once. COMPARE and SHRINK each took 15 s, with the right totals, and COMPARE gave them again after a kill.
- A SHRINK of 22 minutes, which is past both the idle limit and the processor limit. It finished, and so did a request that came in two parts behind it.
- Writes that really fail, under a limit on file size. Uploads got `ERR down`, queries went on, and each repeat was saved once when the limit was lifted.
- Flipped bits in the store's table files, and tables cut short or removed in use. COMPARE gave `ERR down` or the right answer, and never a wrong one.
- Upgrades after a kill, from the builds before first bytes and before `pace:N`, with 500 large sessions. Every answer was as before, and every line could be sent again. Going back to the build before first bytes was refused, and lost nothing.
- Too little memory for a report, such as 32 rules on the million sessions with `STET_MEMORY=256M`. That connection is reset with no `ERR down`, which is the library's way. Where I uploaded meanwhile, every upload succeeded.
- Clients that half-close, send a byte at a time, use CRLF or tabs, speak HTTP, or send 20,000 lines before they read. Replies piped back in, names such as `OK` and `../x`, and paging through over 4,000 names in mixed scripts.
