# Notes

## Open questions
- **What would a reader have done if the pictures had come at other times?** No recording can say. A replayed reader visits the same positions, waits at each until its pictures arrive, and then reads for as long as they really did. Where they really moved on from a blank screen, they do so again after the same time.
- **Is a partly blank screen waiting?** Here it is: one pixel of a missing panel is enough.
- **Who may connect?** SPEC.md doesn't say. Here a gateway's token can only send, and a publisher's can only read. There's one publisher, and gateways are trusted to vouch for their apps.
- **How long are sessions kept?** Here forever. Nothing removes one.

## What must always hold
1. A slow download counts as waiting only while its panel is on screen.
2. Blanks that overlap count once, so nobody waits for longer than they read.
3. A replayed rule never sees future scrolling.
4. Every downloaded byte is counted as either viewed or wasted, and never as both.
5. What the server has confirmed is never lost, and what a gateway sends twice counts once.
6. Only a gateway can add data, and only the publisher can read it.
