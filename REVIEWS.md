# Reviews

## 2027-01-09, at 6c3d9a8
I found no plain bug. The nearest is the first item for the owner, where two parts of NOTES.md disagree.

### What I tried, on the built server
- SESSION, COMPARE and SHRINK against a separate model of README.md's and NOTES.md's rules, on 49,000 random sessions of up to 40 panels. They had every rule and option, ties, wobbles, jumps, breaks and shuffled events. Every line agreed.
- Strangers, wrong tokens, lines cut off by a hang-up, lines at the size limit, odd numbers and rules, Korean and emoji names, names that begin with one another, and a session of 100,000 batches.
- Thirty kills and shutdowns while eight gateways raced to send the same sessions and a report ran. All 4,650 confirmed sessions were kept, and each counted once.
- Data files cut short, damaged or removed, a folder replaced in use or reached through a link, and two servers on one folder. It refused, or answered rightly, except in item 5.
- The largest sessions, twelve reports at once, and requests queued behind a report of four minutes. `pace:N` was about as fast as `seconds:N`, or faster. For five-minute sessions at 60 scrolls a second, SHRINK took 60 s a thousand with `pace:10` and 120 s with `seconds:10`, where README.md says about 50.

### For the owner to decide
Each episode is forty panels of `1000:100000`, with a screen of 1000.

1. **Future scrolling reaches `pace:N` through a screen that stayed blank.** Take `cached:2 cached:3 download:1:10000:10100:100000 scroll:10000:1000`, ending at 11001. With a last event of `scroll:11000:1100`, `pace:10` wastes 100,000 bytes. With `scroll:11000:2000` it wastes 901,000, though the one millisecond after that scroll can bring only 1,000. `seconds:10` wastes 1,000 in both. SPEC.md and rule 3 in NOTES.md say that what's begun never depends on future scrolling. But NOTES.md also has a replayed reader read such a screen at their pace, which is the whole session's, and lets `pace:N` see that time. Is that an allowed exception to rule 3?
2. **If a session has no pace, a wait does shorten `pace:N`,** though README.md says that it doesn't. With `cached:2 download:1:3000:3100:100000 scroll:3000:1000`, ending at 12000, `pace:20` wastes 700,000. Make the blank 17 seconds longer, and it wastes 200,000. SESSION gives no pace for either, and `screens:1` wastes 100,000. As NOTES.md has it, the replayed reader stays as long as they really waited, and the rule takes that for reading.
3. **One missing row of pixels can multiply the waste of `pace:N`.** With `cached:1 scroll:1:1 download:2:2800:2900:100000 scroll:3000:1000`, ending at 9000, the reader spends three seconds on a screen, but only a tenth of a second counts as reading. The pace is 9,901 and not 334, and `pace:2` wastes 2,000,000. The replayed reader also has just that tenth, under every rule. README.md warns of the faster pace, but not of what it does to COMPARE.
4. **A fling that's reported smoothly isn't a jump.** After two screens at 250 pixels a second, skipping ten screens in one scroll leaves the pace at 250. The same skip in twenty scrolls, 16 ms apart, makes it 976, and `pace:10` wastes 1,000,000 and not 600,000. (Panels 1 to 13 came by 1300 ms, the skip is at 13300, and the end at 20000.) So for apps that report 60 scrolls a second, README.md's "isn't stretched by a jump" rarely applies. It names this limit only for moves back.
5. **After a kill, a journal that's been cut short is accepted.** I confirmed 200 sessions, killed the server, and cut data/state.1 in half, as a bad copy might. It started and reported 93 closed sessions, and its log spoke only of 52 bytes being removed. After a clean stop, the same cut is refused. This is the store library's way.

These limits are already in README.md or NOTES.md, and are as they say:
- One very quick picture can set the speed alone. With a download of 0 ms and then one that's cut off, 8 s of real waiting replays as 5 ms.
- A download that's reported twice doubles both the bytes and the speed, and one that's reported in two parts never arrives.
- A report that the publisher hangs up on keeps its core. Ten of them took a one-second COMPARE to 14 s.
