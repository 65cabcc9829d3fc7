# Notes

## Open questions
None.

## What must always hold
1. A slow download counts as waiting only while its panel is on screen.
2. Blanks that overlap count once, so nobody waits for longer than their session lasts.
3. A replayed rule never sees future scrolling, and how far `pace:N` reaches at a scroll never depends on the recording's later scrolling. The limit is a screen that stayed blank. The replayed reader's time there is estimated from their next scroll and the whole session's pace, and `seconds:N` sees that time once it has passed.
4. Every downloaded byte, recorded or replayed, is counted as either viewed or wasted, and never as both.
5. What the server has confirmed is never lost, and a line that a gateway sends twice counts once.
6. Only a gateway can add data, and only the publisher can read it.
7. Once a session has downloaded a whole picture by its end, no download that was cut off or ended after the session changes its speed, its latency, or any replay of it.
8. A replayed app never has more downloads under way than its `+parallel:N` allows, nor two of one panel, and together they never receive faster than the session's speed.
9. `pace:N` never reaches less than one screen ahead.
10. A wait for a first byte never counts toward latency if another of the downloads that speed goes by was receiving during it.

## Other rules
- There are two roles: a gateway's token can only send, and the publisher's can only read. Gateways are the publisher's own and trusted. So one may add to or close any open session, and may learn from a refusal that a name is in use, or whether a guess matches what's saved.
- Sessions are kept forever.
- The reader is at position 0 until the first scroll, and stays at each position until the next. Of two scrolls in one millisecond, the one that was sent later wins.
- A scroll at a session's very end ends the look before it as any other does, both for pace and for how much a replayed reader reads of a screen that stayed blank. Its own position is shown for no time, so it adds no waiting or viewed bytes, and a replay doesn't visit it.
- A partly blank screen is waiting, even if it lacks only one row of pixels.
- A blank names the missing panel that arrived last, or the topmost of several that tie.
- A picture's bytes are viewed once, if it's on screen for a millisecond after it has arrived. Downloads that were cut off, repeated or of a cached panel are wasted. Parts aren't joined, so an app reports a resumed download as one.
- A download's first byte is from its start to its end. Leaving it off is the same event as giving the start, also in a batch that's sent again.
- Speed goes by the downloads that brought their whole picture and ended no later than the session did, including repeats and those of a cached panel. If a session has none, all of its downloads count. It's their bytes over the time in which any of them was running, each from its first byte, and is rounded up to a whole byte a second. One whose first byte is at its end adds its bytes, and no time.
- Latency is the median time from start to first byte of those same downloads, the lower one of an even number, or 0 with none. A wait is left out if another of them was receiving in any millisecond of it. A download receives from its first byte until just before its end, so one whose first byte is at its end never does, and a wait of 0 always counts. SESSION gives it unless it's 0, even if the speed is `unknown`.
- A download that's left out of speed is still counted as wasted, with all the bytes that it reports, even if it ended after the session did.
- Pace is the pixels scrolled down over the time spent on finished screens, and is `unknown` with no pixels. A look that ends in a move back of at most a tenth of the screen's height adds its time, and no pixels. Larger moves back, jumps of over a screen, screens that stayed blank, screens with no row of any panel and looks of over 30 seconds are left out. Each move back is judged alone, and the flick after a break counts.
- A replayed reader visits the same positions, waits at each until its pictures arrive, and then reads for as long as they really did. That includes their time above or below the episode.
- Where a reader left a screen that was still blank, a replay has them read what they next scrolled past, up to one screen, at their pace. They never stay longer than they really did, even if it's still blank, and with no pace they stay just that long.
- A rule's reach is worked out at each scroll, and holds until the next. So `seconds:N` doesn't reach less far while the reader pauses.
- At each scroll, `pace:N` goes by the looks that SESSION's pace counts, up to and including the one that this scroll ends. So it leaves out a screen that stayed blank in the recording, even if it's finished in the replay. The pace is rounded up before it's multiplied by N.
- A replayed app keeps its cached panels, and never looks above the screen. Whenever it has fewer downloads under way than `+parallel:N` allows, it begins the topmost panel that it wants, lacks and isn't already fetching.
- A replayed download takes a place, but receives nothing, until the latency has passed. In each millisecond, those that are receiving share the speed equally, in whole bytes a second, and the topmost of them gets any remainder. A picture arrives at the end of the millisecond that completes it, and the rest of its share of that millisecond is lost.
- With `+cancel`, each scroll drops the downloads whose panels the rule no longer wants, above the screen or beyond its reach, and frees their places at once. A picture that arrives just as the reader scrolls is kept. A dropped panel that's wanted again begins from nothing, latency and all. Without `+cancel`, the app finishes what it began.
- A replay's end cuts off every download that's under way. The bytes so far of one that's dropped or cut off are rounded down, and wasted.
- A rule's options may come in either order, and each at most once. Reports print `parallel` first, and leave out `+parallel:1`. A plus just after a colon is a number's sign, so `panels:+3` is `panels:3`, and `+parallel:+2` is `+parallel:2`.
- COMPARE and SHRINK list an episode's sessions first, and cover those that were closed by then, however long they take.
- A report runs to its end, even if the publisher hangs up.
- COMPARE with no rules compares `visible`, `panels:1`, `panels:3`, `screens:5`, `seconds:10` and `all`. Its `recorded` line covers only the replayed sessions, and the median of an even number is the lower one.
- SHRINK lists only the panels that would save some waiting, the largest saving first, and in the episode's order if they tie.
- A name is up to 128 bytes with no spaces or control characters, and is compared byte for byte.
- An episode has up to 1,000 panels, each of up to 1,000,000 pixels and 100,000,000 bytes. A session has up to 100,000 events and 24 hours. COMPARE takes up to 32 rules, a rule's N is from 1 to 1,000, that of `+parallel:N` is from 1 to 16, and a percentage is from 1 to 99.
- The server closes a connection after a failed sign-in, an unknown command or a line that's empty or isn't UTF-8 (`ERR unknown`), `ERR down`, a line of over 64 KiB or a first line of over 1 KiB (`ERR too_long`), or five idle minutes.
