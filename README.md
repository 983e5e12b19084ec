# Running the Wave's Edge

A beach with 2,100 sandpipers, drawn in the browser by WebGPU. As each wave drains, morsels show in the sand for about two seconds, and the birds race down after them. Each bird guesses the next wave from the last four that it saw. A regular surf makes them bold, and a surprise sends them wheeling out over the sea. They leave footprints and probe holes, which each wave partly erases. The tide turns, and a day passes in under five minutes.

- **Stroke the sand** to send a wave as far as the dotted line shows. That's as far as the stroke went, from 1.4 to 6.4 m, but a run-up at sea can raise it to 4.2 m. A stroke up the beach sends a tongue of foam, and one along it sends a broad sheet. **Send a wave**, or W, sends one along the whole shore.
- **Keep a rhythm, and then break it.** The sea starts no wave of its own for ten seconds after yours. It can also be set to Rolling, Choppy or Still.
- **Follow a bird**, or press F, to see the waves that it remembers, the one that it expects and how low it dares to go.
- **Toss food** (T) tosses 50 golden morsels to the followed bird, or to the middle of the view. Like the sea's, they can be taken only while their sand drains.
- **Zoom** with the wheel, two fingers or the buttons.
- **Pause** (P) stops the beach, and **Slow** (S) runs it at a quarter of its speed. While it's paused, a drag moves the view, and a tap follows the nearest bird within 50 cm. On a phone, a drag upward brings the top of the beach out from under the controls.
- **Look back** over the last 30 seconds with the slider, which shows while the beach is paused or in the past. Comma and period step by a tenth of a second. Play repeats what happened, or you can try a different wave on the same birds.
- **Bare sand** (B) hides the morsels and all but a followed bird, and draws the tracks strongly. **Save a picture** downloads the view as a PNG, without the words and panels.
- **With keys alone,** + and − zoom, 0 shows all, and the arrows move the view. 1 to 6 stroke across the view, that many meters up the sand.

To run it:

    stet run     # serves it at http://127.0.0.1:8080
    stet prove   # proves the claims
    stet test    # runs the tests, some of which need Chromium

## The rules

A tick is 1/60 of a second. The sand is cut into 10 cm squares, and a strip is one line of them, from the sea to the dunes. A bird's plan has a refuge, where it waits out the next wave, and a limit, which is the lowest that it dares to be at each moment.

**A bird plans its retreat only from waves that it has already seen.**
- Proved: its plan is worked out from the waves in its memory and nothing else. It keeps the last four, in the order that it saw them. Two sightings that are under 90 ticks apart count as one wave, with the higher reach.
- Proved: a wave gets into that memory only after it has turned. A bird learns only from the water as it is now, on the strip where it stands or, in the air, the one that it will come back to. It can't make up a wave to watch, or start a fresh memory.
- Proved: the refuge is above every wave that's remembered, with somewhere to feed below it. From the limit, a bird that runs at its planned pace is back at the refuge by the time that it has set itself. After four waves that are alike and evenly spaced, the fifth is expected on the same beat and at the same reach, with no doubt.
- Proved: the lowest place that a bird on foot allows itself is clear of the water, and isn't below its limit, even if it's saving its energy.
- Proved: water surprises a bird that has a plan exactly when it's rising more than 25 cm above the plan's limit. For 90 ticks after the last wave turned, that's measured from the refuge.
- Only tested: that a bird really keeps above its limit. A lone bird stays within 5 cm of the limit, even with no energy, since one that's saving its energy keeps within a walk of its refuge. In the four seas that are tested, neighbors push a bird up to 25 cm below the limit, or 30 cm if it's worn out, and one that starts out lower, after a landing or a new plan, is back within three seconds if it can run. Those aren't limits for every sea, and don't hold for a bird that a wave has caught.
- Only tested: that birds do nothing about a wave until it's on the sand, that a rhythm makes them bold, that a surprise sends them flying and leaves them wary, where they land, and what they learn from the waves before the page opens.

**Morsels can be taken only from draining sand, and each is taken once.**
- Proved: a square doesn't drain while the water's edge is above any of it, and drains for 130 ticks after that, unless it's covered again. A morsel leaves only a square that's draining, and the flock gains one meal for each that's counted as taken.
- Proved: a bird that tries a square gets a meal exactly when a morsel is there, the sand is draining and the bird has room for it. It takes that one alone. A bird in the air takes none. Every morsel that has washed in or been tossed is either still there or was taken once.
- Only tested: that the water's edge, in whole centimeters, is where the highest wave is, and that a bird that's seen to probe does try the square under its own bill.

**A handful never gives more than 50 meals.** A toss puts one morsel in each of the 50 nearest 10 cm squares of sand that hold none, or in all of them if there are fewer. It's aimed at the followed bird, or the sand beneath it if it's flying, and otherwise at the middle of the view.
- **Food on dry sand shows, but has to wait for a wave,** since morsels can be taken only from draining sand. No wave runs above 6.6 m, so food that lands there is never eaten.
- Nearness is measured to a square's middle, from an aim in whole centimeters. A tie goes to the square on the left, and then to the one nearer the sea. Food that's aimed at the sea lands on the nearest sand.
- A toss sets a paused beach playing, and lands as the next tick begins. A tossed morsel shows in gold wherever no water covers it, even through the birds, and then in the bill of the one that gets it. Bare sand hides those that are on the sand.
- Proved: a toss adds exactly 50 morsels, or as many as there's room for, each in a square that was empty, and no square that's still empty is nearer to the aim. It takes none, and feeds no bird by itself. A tossed morsel then stays in its square until it's taken, once, as an ordinary meal, and no morsel of the sea's turns into one.
- Proved: a toss sends no wave, and leaves the water's edge and the sea's wait as they were.
- Only tested: where it's aimed, what shows, that the water later runs just as it would have, and that one press tosses just one handful, at the time and in a replay. A beach with no tossed food was compared, at two moments of one run, with the program from before there was tossing, and has the same birds, sand and tracks.

**Running and flying deduct fixed whole amounts from the energy that meals provide.**
- Proved: energy is always 900 for each meal, less 1 for each tick of running and 2 for each tick of flying that was paid for, and stays from 0 to 9,000. Feeding adds a meal exactly when a morsel leaves the sand. A bird arrives with a few earlier meals.
- Proved: a bird that can afford it pays for each tick in the air, and for each tick on foot in which its speed is above a walk, and for nothing else. A step that isn't paid for is no faster than a walk. A tick in the air that isn't paid for loses height, and gains no speed while the bird stays up.
- Only tested: that a bird gets no farther in a tick than that one step or glide takes it, and that a glide gains no speed as it lands.

Walking, gliding and paddling are free, so no bird dies. One that a meal has filled rests up the beach for twenty seconds, unless it's startled.

**Ordinary play leaves the flock able to fly.** A bird needs 200 energy to take off. With under 3,600 it's hungry, and saves what it has for getting clear of a wave. It sits out a fright that doesn't threaten it, makes a short hop in place of the wheel, and walks unless it's bold. With under 450 it walks even then. A walker still runs when it's late for its plan, or the water is close.
- Proved: a bird on foot with 200 energy or more decides to take off when the water is at its feet, and one with less never does. A hungry one does so only then, or when water that surprises it is within 90 cm.
- Proved: a walker pays nothing to follow the water's edge until it judges that it has to hurry back. That it doesn't hurry sooner than it needs to is only tested.
- Only tested: that nine birds in ten can take off at every moment of ten minutes of Choppy or Rolling, and of five minutes of the keys 3, 5, 2, 6, 4, one every six seconds. After five minutes of Choppy or of those keys, a 6 still puts over 1,000 in the air. A hop costs at most 300 once the water has stopped rising, and a well-fed flock still races down and wheels.
- Those are the limits, and each counts from when the page opens. An irregular surf gives less food than it costs, so longer play goes on draining the flock. Over a tenth of it was measured to be worn out after nine minutes of those keys, or seven of 3, 3, 3, 3, 6.

**A wave can catch a bird, as a last resort.** Someone who harries the flock can wear it out, which takes about three minutes of ripples with a long wave after every seven. A bird that can't afford to take off then floats, and can be 3 m below where its plan allows.
- Only tested: that such birds float, and that after five minutes of a rolling sea nine in ten can take off again.

**A run-up at sea counts toward a stroke's reach,** since the dotted line shows what will happen. So where the picture has the whole depth of the beach, a stroke from its top to 1.5 m up the sand sends a wave of 3.4 m.

**The sea waits ten seconds after a person's wave.** One that it has already started, out of sight, still comes ashore, up to about seven seconds later.
- Proved: a wave sets the sea's wait to 600 ticks, whether it's sent by a stroke, by a pointer that's held still or by the button. It's counted down once in each of the world's ticks. The sea starts no wave until it has run out, and no other request shortens it.
- Only tested: that each of those sends a wave, however many are running, and that a canceled stroke sends none.

With sixteen waves running, a new one joins the last if that's still at sea, and they run up as one.

**Wet sand always dries gradually,** in the 55 seconds after the last wave that covered it came ashore, however many waves follow, there or elsewhere. The thin line where a wave turned fades with it, unless a later wave washes it away. A wave never makes sand look drier than it would have, though one that joins another comes, and dries, on that one's time.
- Only tested: that sand from 50 cm up looks as it would if every wave were still drawn, that more waves leave it no drier, and that the drawing stays bounded. A crowded beach keeps only what still shows of the waves that are over. In three minutes of the worst tapping that was found, no strip had more than 140 waves to draw.

**Looking changes nothing, and nothing comes back from a later moment.** The same waves, seas and tosses at the same moments give the same birds, sand and tracks, however the beach was paused, slowed, wound back or shown. Every time in these rules is the beach's own.
- Proved: however a moment was reached, it's what you'd get by playing straight through from the oldest moment that's kept, with just the waves, seas and tosses that are recorded before it. Winding back goes to the tenth of a second that's asked for, if that's kept. Neither winding back nor a replay changes the record.
- Proved: sending a wave, tossing food or choosing another sea at an earlier moment makes that the present, drops all that followed, and leaves what led to it. A stroke that's under way or canceled, as by a pinch, drops nothing, and nor does the sea that's already chosen. Time that passes in a pause changes nothing.
- Proved: at most 31 copies of the world are kept, with 31 seconds of waves, seas and tosses. The page was measured to hold 56 MB from half a minute to four minutes, where it used to hold 9.
- Only tested: that a full 30 seconds are kept, that the record holds and plays just what the person did, that Slow is a quarter of the speed, and that the picture, the tally, the sea's buttons and the card show the moment that's chosen. So is all that the controls do: that pausing cancels a stroke, that the pointer sends no wave in a pause, and that Send a wave, Toss food, W and 1 to 6 end one.
- A moment that has slipped off the slider is gone for good. So after a change at 20 seconds ago the slider covers about ten, and grows back to 30 as the beach plays.
- A wave or a toss counts as following the moment at which it was sent, so another of either that's sent at that very moment, after winding back, takes its place. The dotted line belongs to the pointer, and isn't replayed.
- Winding back leaves the view, the followed bird, Slow and Bare sand as they are, though the camera keeps with a bird that it's following, and the flock can push a wide window's view. In a pause, a drag or an arrow takes the view away from that bird until the beach plays, or the view zooms all the way out.

**No panel covers another,** in windows from 320 by 568, 480 by 320 and 800 by 280 upward, and up to three times as wide as they're high. Those are the limits of every rule about the view too, with the browser's text at its usual size. In a window that's 500 pixels high or less, the bird's card is a strip that takes the title's place. In one that's 760 wide or less, the card hides the tally.
- Only tested: that panels and buttons are apart and inside the window, and that the whole card can be read, in 60 sizes of window.

**A view that nobody has moved shows nine in ten of the birds on foot** on its stretch of shore, and so does the one that 0 gives. A window that's too wide for the whole depth of the beach gives up the sea first. Its view slides as far as the flock pushes it, past the dunes if that gets most of the birds clear of the controls, and stays there until they push it back. Any other window stays on the middle of the beach.
- A followed bird comes first. Keeping it in sight can take the rest of the flock out of the picture, even when the view is all the way out.
- Only tested: that it's so in every frame of 70 seconds of three seas, in seven windows, and for random windows and flocks. At three times as wide as it's high, a window holds 6.7 m of sand, so a flock that spread over more than 6 m might not fit. None that was measured did.

**Zooming all the way out gives the view that 0 gives,** whether it's by the buttons, the keys, the wheel or two fingers. A narrow window stays on its stretch of shore. Show all and Zoom out are enabled whenever they would move the view.
- Only tested: that the camera does so, and knows when 0 would move it, with random windows and gestures. The buttons themselves are read in one window.

**A followed bird is in sight,** however it was chosen, playing or paused, once the view has had two seconds to reach it. That's in the picture, and clear of the panels, the buttons and the title, though a tooltip can still lie over it. Any window goes past the dunes for that, and past the open sea or an end of the shore, where the sand and the waves go on. In a pause, a person can move the view away.
- Only tested: that it's so in every frame, with random windows, panels, zooms and birds, and that its ring shows in the real page, in nine sizes of window.

**On a phone, the view can be dragged past the dunes,** by about the height of the controls. A phone is any window with a side under 560 pixels. The arrows do the same. The view stays there when the beach plays, until it's moved back or zooms all the way out, or a bird is followed. No other drag takes a view farther beyond the beach.
- Only tested: how far the view goes, and that at 320 by 568, paused at 13 s, one drag brings all the birds in view clear of the controls.

**Bare sand shows only marks that birds made.** They're dark by day, and pale at night.
- Only tested: that they stand out more than usual at sixteen times of day, that unmarked sand gains nothing, that the morsels and all but a followed bird are hidden, and that a saved picture has the canvas's own pixels.

For the whole flock, it's proved that in each tick every bird learns only from the water's edge on one strip and pays for that one tick. It's also proved that a wave, a toss or a choice of sea doesn't itself change any bird, and that only a toss changes the sand. The other proofs about a bird take one bird at a time, so it's only tested that each is given its own group's place on the shore. The proofs about speed and height assume at most 100 m a second and 100 m, which is far beyond any bird. No proof says that the page can't stop with an error: indexes, sums and the number of strips are checked as it runs, where the compiler can't show that they're safe.

Nothing about the picture, the tracks, the tide or the page's controls is proved. The page's tests look in the picture for water and its uneven edge, foam, wet sand, birds on foot and in the air, coral and golden morsels, footprints, holes, grass, moonlight and the guide lines, and they read the panels. Sunset, dawn and the reflections have only been checked by eye, and all of it only on a software GPU.

## The code

It's all in site/src. Start with world.stet.

| | |
|-|-|
| rules/ | The rules, in whole numbers. The claims that tie them to the world are in world.stet, shore/ and birds/ |
| shore/ | Waves, strokes, the beach, its stains and its tracks |
| birds/ | What birds do. They're given the waterline and the sand, and never the waves |
| timeline.stet, player.stet | The last 30 seconds, and the pace and the stroke with which a person runs them |
| camera.stet, viewfinder.stet | What the window shows, and how the camera is pointed |
| picture/ | The shaders, which painter.stet draws in order. There are no images |
| app.stet, panels.stet, stage.stet | The page, and the loop that runs the world |

The page uses Stet's look, icons, tooltips, shortcuts, gestures and zoom buttons. It leaves out extra/zoomable's frame, which would take a drag for panning when here it's a stroke, and would enlarge the canvas's pixels where the camera redraws them sharply. The slider is the browser's own, since widgets/range_slider has two thumbs. It also leaves out extra/undo, which keeps a whole copy for each step, and 300 worlds would take half a gigabyte.
