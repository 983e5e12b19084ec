# Reviews

## 2027-01-08, of a843361

Times are the beach's, from when the page opens.

**What I tried.** In Chromium, on a software GPU, I played three random sessions of about 40 seconds, with tosses, waves, Slow, Bare sand, replays and changes in the past. Each ended with the tally of a world that was given the same requests and never wound back. I also tried a toss that's paused and wound back before it lands, keys while the slider or a disabled button has the focus, a stroke that ends on the controls, and losing the GPU in a pause. None of those went wrong. I followed birds and dragged the view in four sizes of window, and, without the page, tossed food at six heights and to the hungriest bird. I saw no panic and no broken claim. There was no real GPU or phone.

### Bugs, worst first

**1. The followed bird is hidden behind the controls whenever it waits at the top of the beach.**
- Input: on a phone 320 by 568, tap Follow a bird at 5 s, and leave the rest alone until 45 s.
- Right answer: the bird is in sight. That's what following is for, and the ticket has people toss food to it "and watch who gets it".
- What it did: the bird, at 7.1 m, is behind Toss food, with only the top of its ring showing. Most of the picture is empty sand. It goes back there between waves for as long as it remembers the sneaker wave. Choose Still at 40 s, and it's still hidden at 80 s, when about half of a toss to it lands behind the controls too. It's hidden at 45 s at 844 by 390 as well, and at 1280 by 600, which isn't a phone. At 1280 by 475 it's all but off the bottom of the picture.

**2. After a short drag past the dunes, a tapped bird isn't kept above the controls.**
- Input: at 320 by 568, pause at 9 s, drag up from (160, 400) to (160, 380), tap the bird at (120, 290), and play until 45 s. Bare sand makes it plain to see.
- Right answer: README.md says of a view that's been dragged past the dunes, "If a bird is tapped meanwhile, the camera keeps that bird above the controls."
- What it did: the bird and its whole ring are behind the controls. After a drag of 40 pixels it's at their top edge.

**3. Zooming all the way out with the button leaves the view past the dunes.**
- Input: at 844 by 390, pause at 13 s, and drag up as far as the view goes. Tap Zoom in, and then Zoom out.
- Right answer: the view is back on the beach. README.md says that it stays past the dunes "until it's moved back or zooms all the way out".
- What it did: it's all the way out, and still past the dunes, with the sand below 1.5 m or so out of sight. Zoom out and Show all are both disabled, as they are straight after the drag, and stay so when the beach plays.

### For the owner to decide

These keep to the rules as they're written, but could disappoint someone.

- **Should a toss be able to feed the bird that it's aimed at?** The ticket is about helping a bird that's low on energy, but such a bird waits above the waves, where food can't be taken. In Choppy, I tossed to the bird with the least energy at ten moments from 180 to 207 s, each in a run of its own. In the next minute it got none of the 50 in any run, and in six runs no bird got any. In Rolling, of a handful at 9 s in the middle of the shore, five minutes left none at 2.4 m, 40 at 5 m, and all 50 at 6 m. All 50 were also left of one tossed to the bird of bug 1 at 45 s. README.md gives the rule, and the page says nothing of it.
- **Should food that's aimed at the sea land where birds go?** It lands on the lowest sand, below where most of them dare to feed. Of a handful at 9 s, 30 were left after five minutes of Rolling.
- **Should a person's wave call off one that the sea has already started?** The sea's waves start out of sight, 5.5 s from the sand. After a tap at 5 s, one still comes ashore at 11 s and runs 4.6 m up, inside the ten seconds that are meant for a person's own rhythm.

## 2027-01-08, a second look, of 6d7afa8

The code is as it was for the review above, whose bugs still stand. Times are the beach's, from when the page opens.

**What I tried.** I ran the built page in plain Chromium, outside the tests' tabs, with Save a picture, Caps Lock, digits that need Shift, other mouse buttons, a lost release, three fingers, and the slider by finger and by keys. In the tests' tabs I tried 25 sizes of window, following a bird through a wheel, dusk, and saving as the GPU is lost or the tab is hidden. Without the page, I ran three hours of Rolling, an hour of Still, 40 minutes of Choppy, 35 steady rhythms, and twelve runs of four minutes of random strokes, some of them off the beach. I saw no panic and no broken claim, and every rhythm with a beat of two to ten seconds made the flock Bold. There was no real GPU or phone, and no other browser.

### Bugs, worst first

**1. The followed bird goes behind its own card.** This isn't bug 1 above, in which it's behind the controls at the top of the beach.
- Input: on the small phone turned on its side, 568 by 320, tap Follow a bird at 5 s, and look at 10.2 s and 18.2 s. Bare sand makes it plain to see.
- Right answer: the bird is in sight. Its dash for food is what a person follows it to see.
- What it did: both times the bird is behind the card, with only a few dots of its ring showing. That's the lowest part of its dash, for a second or so in each. Upright, at 320 by 568, it happens when the bird wheels over the sea: at 33.5 s the bird and its whole ring are behind the card, and pausing leaves them there.

**2. In a wide window, nearly the whole flock goes off the bottom of the picture, and Show all doesn't bring it back.**
- Input: open the page at 844 by 340, which is a phone on its side with the browser's bar showing, or at 2560 by 950. Touch nothing until 60 s, and then press 0.
- Right answer: the birds are in the picture. Nobody has moved the view, and README.md says that "0 shows all".
- What it did: the tally has 2,100 on foot, but only 146 are in the picture at 844 by 340, and 12 at 2560 by 950. The rest wait above the sneaker wave's line, past the picture's edge, while the top of the picture is all water. 0 changes nothing, and Show all is disabled. Over half of the flock is out of the picture for about 20 and 25 seconds of the first three minutes. At 844 by 340, choose Still at 40 s, and the beach still looks all but empty at 120 s. Nothing on the page says where the birds are.

**3. On a phone on its side, the controls cover the followed bird's energy.**
- Input: at 844 by 290, tap Pause at 9 s, and then Follow a bird.
- Right answer: the panels don't overlap, and the card can be read. Its energy is what tells a person that a bird needs food.
- What it did: the slider's row lies over the card's last line. "Energy" is hidden, and "Now" and the panel's edge run into "3,589". At this width they overlap at any height under 330, and they do at 800 by 280 and 932 by 320 too. At 480 by 320 and 533 by 320 they overlap if the bird was chosen by a tap.

### For the owner to decide

- **Should Bare sand's lace fade out at dusk?** As its ink turns from dark to pale, it passes through the sand's own color. Paused at 137.6 s, the trails on the dry sand can hardly be seen, though they're plain at 137 s and at 138 s. It's brief and looks deliberate, but a pause holds it.
- **Should a bird count a wave that nobody can see?** The far fringe of a tap's tongue runs only a few centimeters up, and birds remember that as a wave. Choose Still, and tap at 4 m in the middle of the shore every seven seconds from 14 s. After four taps, four birds at the fringes remembered nothing above 20 cm, and three of them stood within a meter of the sea. One's waves were 8, 17, 8 and 2 cm.
- **Is it all right that Choppy wears the flock out by itself?** README.md promises just ten minutes. Left alone, over a tenth of the birds couldn't take off at some moment before 25 minutes, and 776 at the worst before 40. Two minutes of Rolling then brought that down to 111.
