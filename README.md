# Running the Wave's Edge

This is a beach to play with, drawn in the browser by WebGPU. You send waves up the sand, and 2,100 sandpipers judge how far they dare chase the backwash. As each wave drains, morsels show in the sand for about two seconds. Each bird guesses the next wave from the last four that it saw, so a regular surf makes them bold, and a surprise sends them wheeling out over the sea. They leave footprints and probe holes, which each wave partly erases. The tide turns, and a day passes in under five minutes.

## Send a first wave

Run this in the project's folder, and open http://127.0.0.1:8080 in a browser that has WebGPU.

    stet run

The tally at the top says that the flock is Bold. Press **6**, which sends a wave six meters up the sand. That's farther than the birds expect, so within four seconds nearly all of them are in the air, and the tally says Startled. Then stroke the sand with the pointer to send a wave of your own.

The world also runs without a browser. This sends the wave of the **Send a wave** button, lets four seconds pass, and counts the birds in the air.

    stet eval site/src/world.stet 'var w = World(1); w.grant(:long_wave); for _ in 0..240 { w.tick() }; w.flock.birds.count(b => b.is_airborne())'

The first line that it prints ends in `=> 2094`.

## What's proved, and what's only tested

Three rules are at the heart of it, and the compiler proves them for every input.

1. **A bird plans its retreat only from waves that it has already seen.**
2. **Morsels can be taken only from draining sand, and each is taken once.**
3. **Running and flying deduct fixed whole amounts from the energy that meals provide.**

It also proves that a toss adds at most 50 morsels, that the sea starts no wave for ten seconds after yours, and that winding back gives just what playing straight through would have given.

How the birds really move is only tested, such as whether they keep to their plans, grow bold or take fright. Nothing about the picture, the tracks, the tide, the view or the controls is proved. The fine print below says where each proof stops.

    stet prove   # proves the claims, in a minute or two
    stet test    # runs the tests, which need Chromium and about half an hour

## Things to do

- **Stroke the sand** to send a wave as far as the dotted line shows. A stroke up the beach sends a tongue of foam, and one along it sends a broad sheet. **Send a wave** (W) sends one along the whole shore.
- **Keep a rhythm, and then break it.** The sea's own waves can be set to Rolling, Choppy or Still.
- **Follow a bird** (F) shows the waves that it remembers, the one that it expects and how low it dares to go.
- **Toss food** (T) tosses 50 golden morsels to the followed bird, or to the middle of the view.
- **Zoom** with the wheel, two fingers or the buttons.
- **Pause** (P) stops the beach, and **Slow** (S) runs it at a quarter of its speed. In a pause, a drag moves the view, and a tap follows the nearest bird within 50 cm.
- **Look back** over the last 30 seconds with the slider, which shows while the beach is paused or in the past. Comma and period step by a tenth of a second. Play repeats what happened, or you can try a different wave on the same birds.
- **Bare sand** (B) hides the morsels and all but a followed bird, and draws the tracks strongly. **Save a picture** downloads the view as a PNG, without the words and panels.
- **With keys alone,** + and − zoom, 0 shows all, and the arrows move the view. The keys 1 to 6 stroke across the view, that many meters up the sand.

## The three rules in full

A tick is 1/60 of a second, and every time is the beach's own. The sand is cut into 10 cm squares, and a strip is one line of them, from the sea to the dunes.

### 1. A bird plans its retreat only from waves that it has already seen

Its plan has a refuge, where it waits out the next wave, and a limit, which is the lowest that it dares to be at each moment.

- Proved: the plan comes from the waves in its memory and nothing else. It keeps the last four, in order, and two sightings under 90 ticks apart count as one wave, with the higher reach.
- Proved: a wave gets into that memory only after it has turned. A bird learns only from the water as it is now, on its own strip or, in the air, the one that it will come back to. It can't make up a wave, or start a fresh memory.
- Proved: the refuge is above every remembered wave, with somewhere to feed below it, and the planned pace brings a bird back from the limit in time. After four waves that are alike and evenly spaced, it expects a fifth just like them, with no doubt.
- Proved: the lowest place that a bird on foot allows itself is clear of the water, and isn't below its limit, even if it's saving its energy.
- Proved: water surprises a bird with a plan exactly when it's rising more than 25 cm above the limit, or above the refuge for 90 ticks after the last wave turned.
- Only tested: a lone bird really stays within 5 cm of its limit, even with no energy, since one that's saving it keeps within a walk of its refuge. In the four seas that are tested, neighbors push a bird up to 25 cm below the limit, or 30 cm if it's worn out. One that lands or makes a plan lower down is back within three seconds if it can run. None of that holds for a bird that a wave has caught.
- Only tested: birds ignore a wave until it's on the sand, a rhythm makes them bold, and a surprise sends them flying and leaves them wary. Where they land, and what they learn before the page opens, are only tested too.

### 2. Morsels can be taken only from draining sand, and each is taken once

- Proved: a square doesn't drain while the water's edge is above any of it, and drains for 130 ticks after that, unless it's covered again. A morsel leaves only a draining square, and the flock gains one meal for each that's counted as taken.
- Proved: a bird that tries a square gets that one morsel exactly when it's there, the sand is draining and the bird has room. A bird in the air takes none. Every morsel that has washed in or been tossed is still there or was taken once.
- Only tested: the water's edge, in whole centimeters, is where the highest wave is, and a probing bird tries the square under its own bill.

### 3. Running and flying deduct fixed whole amounts from the energy that meals provide

Walking, gliding and paddling are free, so no bird dies. One that a meal has filled rests up the beach for twenty seconds, unless it's startled.

- Proved: energy is 900 for each meal, less 1 for each paid tick of running and 2 for each of flying, and stays from 0 to 9,000. Feeding adds a meal exactly when a morsel leaves the sand. A bird arrives with a few earlier meals.
- Proved: a bird that can afford it pays for each tick in the air or faster than a walk, and for nothing else. An unpaid step is no faster than a walk. An unpaid tick in the air loses height, and gains no speed while the bird stays up.
- Only tested: a bird gets no farther in a tick than that step or glide takes it, and a glide gains no speed as it lands.

## The other rules

### Tired birds

**Ordinary play leaves the flock able to fly.** A bird needs 200 energy to take off. With under 3,600 it's hungry, so it sits out a fright that doesn't threaten it, hops in place of wheeling, and walks unless it's bold. With under 450 it walks even then. A walker still runs when it's late for its plan, or the water is close.
- Proved: a bird on foot with 200 or more decides to take off when the water is at its feet, and one with less never does. A hungry one does so only then, or when water that surprises it is within 90 cm. A walker pays nothing to follow the water's edge until it judges that it has to hurry back.
- Only tested: it doesn't hurry too soon. Nine birds in ten can always take off in the first ten minutes of Choppy or Rolling, or the first five of the keys 3, 5, 2, 6, 4, one every six seconds. After five minutes of Choppy or those keys, a 6 still puts over 1,000 in the air. A hop costs at most 300 once the water has stopped rising, and a well-fed flock still races down and wheels.

**Longer or harsher play wears the flock out,** since an irregular surf gives less food than it costs. Over a tenth of it is worn out by nine minutes of those keys, or seven of 3, 3, 3, 3, 6. Ripples with a long wave after every seven wear it out in about three. A wave then catches a bird that can't take off, which can be 3 m below where its plan allows.
- Only tested: such birds float, and after five minutes of Rolling nine in ten can take off again.

### Waves

**A wave runs as far as its stroke went, from 1.4 to 6.4 m,** but a run-up at sea can raise it to 4.2 m. So a stroke from the open sea's edge to 1.5 m up the sand sends a wave of 3.4 m. No wave runs above 6.6 m. With sixteen running, a new one joins the last if that's still at sea. None of this is proved.

**The sea waits ten seconds after a person's wave.** One that it has already started still comes ashore, up to about seven seconds later.
- Proved: a stroke, a pointer that's held still and the button each set the wait to 600 ticks. It's counted down once a tick, no other request shortens it, and the sea starts no wave until it has run out.
- Only tested: each of those sends a wave, however many are running, and a canceled stroke sends none.

**Wet sand dries gradually,** in the 55 seconds after the last wave that covered it came ashore. The thin line where a wave turned fades with it, unless it's washed away. No wave makes sand look drier, though one that joins another comes, and dries, on that one's time.
- Only tested: more waves leave sand no drier, and from 50 cm up it looks as if every wave were still drawn. A crowded beach keeps only what still shows, so three minutes of the worst tapping that was found left at most 140 waves to draw on a strip.

### Tossed food

**A handful never gives more than 50 meals.** It's aimed, in whole centimeters, at the sand beneath the followed bird, or else at the middle of the view, even if that's at sea. As the next tick begins, a morsel lands in each of the 50 empty squares whose middles are nearest. A tie goes to the left, and then toward the sea. It shows in gold wherever no water covers it, even through the birds, and then in the bill that gets it. On dry sand it has to wait for a wave, so above 6.6 m it's never eaten.
- Proved: a toss fills exactly 50 empty squares, or all that there are, and leaves none empty that's nearer. It takes no morsel, feeds no bird, sends no wave, and leaves the water's edge and the sea's wait alone. A tossed morsel stays put until it's taken, once, as an ordinary meal, and none of the sea's turns into one.
- Only tested: one press tosses one handful, even in a replay or if the key is held, and the water later runs as it would have. The aim and the gold are only tested too. A beach with no tossed food matches a record of its birds, sand and tracks at two moments.

### Pausing and looking back

**Looking changes nothing, and nothing comes back from a later moment.** The same waves, seas and tosses at the same moments give the same birds, sand and tracks, however the beach was paused, slowed, wound back or shown.

A moment that has slipped off the slider is gone, so after a change 20 seconds ago the slider covers about ten, and grows back. A wave or a toss follows the moment when it was sent, so either one, sent after winding back to that moment, replaces it. The dotted line isn't replayed. Winding back leaves the followed bird, Slow and Bare sand as they are, and the view too, unless the birds move it.
- Proved: every moment is what playing straight through from the oldest kept moment gives, with just the waves, seas and tosses recorded before it. Winding back goes to the tenth of a second that's asked for, if that's kept. Neither that nor a replay changes the record, and time in a pause changes nothing.
- Proved: a wave, a toss or another sea at an earlier moment makes that the present, drops all that followed, and leaves what led to it. A stroke that's under way or canceled, as by a pinch, drops nothing, and nor does the sea that's already chosen.
- Proved: at most 31 copies of the world and 31 seconds of the record are kept.
- Only tested: a full 30 seconds are kept, the record holds and plays just what the person did, and Slow is a quarter of the speed. The picture and the panels show the chosen moment. A pause cancels a stroke, and the pointer sends no wave in one, but a wave by button or key ends it, and so does a toss. The page was measured to hold 56 MB from half a minute to four minutes.

### The view and the panels

These rules are only tested. They hold in windows from 320 by 568, 480 by 320 and 800 by 280 upward, and up to three times as wide as they're high, with the browser's text at its usual size.

**The birds stay in sight, and no panel covers another.**
- A followed bird comes first, even at the cost of the flock. After two seconds it's in the picture, playing or paused, and clear of the panels, the buttons and the title, though not of a tooltip. The view goes past any edge of the beach for that, where the sand and the waves go on.
- Otherwise the home view, which the page opens with, shows nine in ten of the birds on foot on its stretch of shore. It stays on the middle of the beach, unless the window is too wide for the whole depth. Then it gives up the sea first, and stays where the flock last pushed it, which is past the dunes if that gets most birds clear of the controls. The widest window holds 6.7 m of sand, so a flock that spread over more than 6 m might not fit, though none was seen to.
- Panels and buttons are apart and inside the window, and the whole card can be read. At 500 pixels high or less, the card is a strip in the title's place. At 760 wide or less, it hides the tally.

**A person can move the view, and zooming all the way out by any means brings it home,** as 0 does. A narrow window stays on its stretch of shore. Show all and Zoom out are enabled whenever they would move the view.
- In a pause, a drag or an arrow looks away from a followed bird, until the beach plays or the view zooms all the way out.
- On a phone, which is any window with a side under 560 pixels, a drag or an arrow can take the view past the dunes by about the height of the controls. It stays there, playing or paused, until it's moved back or zoomed all the way out, or a bird is followed. No other drag goes farther beyond the beach.

The camera is tested with random windows, panels, gestures and birds, and its home view through 70 seconds of three seas in seven windows. In the real page, the panels are checked in 71 sizes of window, a followed bird in ten sizes, and Show all in two. At 320 by 568, one drag brings all the birds in view clear of the controls.

### The picture

**Bare sand shows only marks that birds made,** which are dark by day and pale at night.
- Only tested: they stand out more than usual at sixteen times of day, and unmarked sand gains nothing. Every morsel on the sand and all but a followed bird are hidden. A saved picture has the canvas's own pixels.

Tests look in the picture for the water and its uneven edge, foam, wet sand, birds, morsels, tracks, grass, moonlight and the guide lines. Sunset, dawn and the reflections were only checked by eye, and all of it only on a software GPU.

### Where the proofs stop

For the whole flock, it's proved that in each tick every bird learns only from the water's edge on one strip, and pays for that one tick. No wave, toss or choice of sea itself changes a bird, and only a toss changes the sand. The other proofs take one bird at a time, so it's only tested that each is given its own group's place on the shore. Those about speed and height assume at most 100 m a second and 100 m. No proof says that the page can't stop with an error, since some indexes and sums, and the number of strips, are checked as it runs.

## The code

It's all in site/src, and the layout is in site/style.css. Start with world.stet. A module's tests are beside it, and each file of the page's tests is named for its subject.

| Where | What's there |
|-|-|
| world.stet | Everything that moves, and what a person can do to it |
| rules/ | The rules, in whole numbers. The claims that tie them to the world are in world.stet, shore/ and birds/ |
| shore/ | Waves, strokes, the beach, its stains and its tracks |
| birds/ | What birds do. They're given the waterline and the sand, and never the waves |
| timeline.stet, player.stet | The last 30 seconds, and the pace and the stroke with which a person runs them |
| camera.stet, viewfinder.stet | What the window shows, and how the camera is pointed and follows a bird |
| census.stet, portrait.stet | What the tally and the card say, and which bird is picked |
| picture/ | The shaders, which painter.stet draws in order. There are no images |
| controls.stet, looking.stet, screen.stet | The page's state: what's asked of the beach, where the camera looks, and the GPU and saving |
| stage.stet | The frame loop, which runs the world and brings those three together |
| app.stet, panels.stet | The page, its keys and its panels |
| helpers/ | What the tests share |

The page uses Stet's look, icons, tooltips, shortcuts, gestures and zoom buttons. It leaves out extra/zoomable's frame, which would take a drag for panning when here it's a stroke, and would enlarge the canvas's pixels where the camera redraws them sharply. The slider is the browser's own, since widgets/range_slider has two thumbs. It also leaves out extra/undo, which keeps a whole copy for each step, and 300 worlds would take half a gigabyte.
