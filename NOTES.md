# Notes

## What must always hold
1. A slow download counts as waiting only while its panel is on screen.
2. Blanks that overlap count once, so nobody waits for longer than their session lasts.
3. A replayed rule never sees future scrolling. How far `pace:N` reaches at a scroll never depends on the recording's later scrolling, and is never less than one screen ahead. The one way in which later scrolling reaches a replay is through a screen that stayed blank. The replayed reader's time there is estimated from their next scroll and the whole session's pace, and `seconds:N` sees that time once it has passed.
4. Every downloaded byte, recorded or replayed, is counted as either viewed or wasted, and never as both.
5. What the server has confirmed is never lost, and a line that a gateway sends twice counts once.
6. Only a gateway can add data, and only the publisher can read it. Gateways are the publisher's own and trusted. So one may add to or close any open session, and may learn from a refusal that a name is in use, or whether a guess matches what's saved.
7. Once a session has downloaded a whole picture by its end, no download that was cut off or ended after the session changes its speed, its latency, or any replay of it.
8. A replayed app never has more downloads under way than its `+parallel:N` allows, nor two of one panel, and together they never receive faster than the session's speed.
9. A wait for a first byte never counts toward latency if another of the downloads that speed goes by was receiving in any millisecond of it. A download receives from its first byte until just before its end. So one whose first byte is at its end never does, and a wait of 0 always counts.

## Other rules

### Measuring a session
- The reader is at position 0 until the first scroll, and stays at each position until the next. Of two scrolls in one millisecond, the one that was sent later wins.
- A scroll at a session's very end ends the look before it as any other does. Its own position is shown for no time, so it adds no waiting or viewed bytes, and a replay doesn't visit it.
- A partly blank screen is waiting, even if it lacks only one row of pixels. A blank names the missing panel that arrived last, or the topmost of several that tie.
- A picture's bytes are viewed once, if it's on screen for a millisecond after it has arrived. Downloads that were cut off, repeated, of a cached panel or later than the session's end are wasted, with all the bytes that they report. Parts aren't joined, so an app reports a resumed download as one.
- Repeats and downloads of a cached panel count toward speed and latency as any others do. Time in which several downloads were receiving counts once, and speed is rounded up to a whole byte a second. A session with no downloads has a latency of 0, and one whose speed is `unknown` can still have a latency.
- Pace is rounded up, also before `pace:N` multiplies it by N, and is `unknown` with no pixels. A look that ends in a wobble adds its time, and no pixels. Larger moves back and jumps of over a screen are left out.

### Replaying it
- A replayed reader visits the same positions, waits at each until its pictures arrive, and then reads for as long as they really did. That includes their time above or below the episode.
- Where a reader left a screen that was still blank, a replay has them read what they next scrolled past, up to one screen, at their pace. They never stay longer than they really did, even if it's still blank, and with no pace they stay just that long.
- A rule's reach is worked out at each scroll, and holds until the next. So `seconds:N` doesn't reach less far while the reader pauses.
- A replayed app keeps its cached panels, and never looks above the screen. Whenever it has a free place, it begins the topmost panel that it wants, lacks and isn't already fetching.
- A replayed download takes a place, but receives nothing, until the latency has passed. In each millisecond, those that are receiving share the speed equally, in whole bytes a second, and the topmost of them gets any remainder. A picture arrives at the end of the millisecond that completes it, and the rest of its share of that millisecond is lost.
- `+cancel` drops panels above the screen as well as those beyond the rule's reach, and frees their places at once. A picture that arrives just as the reader scrolls is kept. A dropped panel that's wanted again begins from nothing, latency and all.
- A replay's end cuts off every download that's under way. The bytes so far of one that's dropped or cut off are rounded down, and wasted.

### Reports
- A rule's options may come in either order, and each at most once. Reports print `parallel` first, and leave out `+parallel:1`. A plus just after a colon is a number's sign, so `panels:+3` is `panels:3`, and `+parallel:+2` is `+parallel:2`.
- COMPARE and SHRINK list an episode's sessions first, and cover those that were closed by then, however long they take. A report runs to its end, even if the publisher hangs up.
- COMPARE with no rules compares `visible`, `panels:1`, `panels:3`, `screens:5`, `seconds:10` and `all`. Its `recorded` line covers only the replayed sessions, and the median of an even number is the lower one.
- SHRINK lists only the panels that would save some waiting, the largest saving first, and in the episode's order if they tie.

### Limits
- Sessions are kept forever.
- A name is up to 128 bytes with no spaces or control characters, and is compared byte for byte.
- An episode has up to 1,000 panels, each of up to 1,000,000 pixels and 100,000,000 bytes. A session has up to 100,000 events and 24 hours. COMPARE takes up to 32 rules, a rule's N is from 1 to 1,000, and a percentage is from 1 to 99.
- The server closes a connection after a failed sign-in, an unknown command or a line that's empty or isn't UTF-8 (`ERR unknown`), `ERR down`, a line of over 64 KiB or a first line of over 1 KiB (`ERR too_long`), or five idle minutes.
