# Reviews

## 2027-01-08, of a843361

Times are the beach's, from when the page opens.

**What I tried.** In Chromium, on a software GPU, I played three random sessions of about 40 seconds, with tosses, waves, Slow, Bare sand, replays and changes in the past. Each ended with the tally of a world that was given the same requests and never wound back. I also tried a toss that's paused and wound back before it lands, keys while the slider or a disabled button has the focus, a stroke that ends on the controls, and losing the GPU in a pause. None of those went wrong. I followed birds and dragged the view in four sizes of window, and, without the page, tossed food at six heights and to the hungriest bird. I saw no panic and no broken claim. There was no real GPU or phone.

### Bugs, worst first

**1. The followed bird is hidden behind the controls whenever it waits at the top of the beach.**
- Input: on a phone 320 by 568, tap Follow a bird at 5 s, and leave the rest alone until 45 s.
- Right answer: the bird is in sight. That's what following is for, and the ticket has people toss food to it "and watch who gets it".
- What it did: the bird, at 7.1 m, is behind Toss food, with only the top of its ring showing. Most of the picture is empty sand. It goes back there between waves for as long as it remembers the sneaker wave. Choose Still at 40 s, and it's still hidden at 80 s, when about half of a toss to it lands behind the controls too. It's hidden at 45 s at 844 by 390 as well, and at 1280 by 600, which isn't a phone. At 1280 by 475 it's all but off the bottom of the picture.

**2. After a short drag past the dunes, a tapped bird isn't kept above the controls.**
- Input: at 320 by 568, pause at 9 s, drag up from (160, 400) to (160, 380), tap the bird at (120, 290), and play until 45 s. Bare sand makes it plain to see.
- Right answer: README.md says of a view that's been dragged past the dunes, "If a bird is tapped meanwhile, the camera keeps that bird above the controls."
- What it did: the bird and its whole ring are behind the controls. After a drag of 40 pixels it's at their top edge.

**3. Zooming all the way out with the button leaves the view past the dunes.**
- Input: at 844 by 390, pause at 13 s, and drag up as far as the view goes. Tap Zoom in, and then Zoom out.
- Right answer: the view is back on the beach. README.md says that it stays past the dunes "until it's moved back or zooms all the way out".
- What it did: it's all the way out, and still past the dunes, with the sand below 1.5 m or so out of sight. Zoom out and Show all are both disabled, as they are straight after the drag, and stay so when the beach plays.

### For the owner to decide

These keep to the rules as they're written, but could disappoint someone.

- **Should a toss be able to feed the bird that it's aimed at?** The ticket is about helping a bird that's low on energy, but such a bird waits above the waves, where food can't be taken. In Choppy, I tossed to the bird with the least energy at ten moments from 180 to 207 s, each in a run of its own. In the next minute it got none of the 50 in any run, and in six runs no bird got any. In Rolling, of a handful at 9 s in the middle of the shore, five minutes left none at 2.4 m, 40 at 5 m, and all 50 at 6 m. All 50 were also left of one tossed to the bird of bug 1 at 45 s. README.md gives the rule, and the page says nothing of it.
- **Should food that's aimed at the sea land where birds go?** It lands on the lowest sand, below where most of them dare to feed. Of a handful at 9 s, 30 were left after five minutes of Rolling.
- **Should a person's wave call off one that the sea has already started?** The sea's waves start out of sight, 5.5 s from the sand. After a tap at 5 s, one still comes ashore at 11 s and runs 4.6 m up, inside the ten seconds that are meant for a person's own rhythm.
