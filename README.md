# Running the Wave's Edge

A beach with 2,100 sandpipers, drawn in the browser by WebGPU. As each wave drains, morsels show in the sand for about two seconds, and the birds race down after them. Each bird guesses the next wave from the last four that it saw. A regular surf makes them bold, and a surprise sends them wheeling out over the sea. They leave footprints and probe holes, which each wave partly erases. The tide turns, and a day passes in under five minutes.

- **Stroke the sand** to send a wave as far as the stroke went. A stroke up the beach sends a tongue of foam, and one along it sends a broad sheet. **Send a wave**, or W, sends one along the whole shore.
- **Keep a rhythm, and then break it.** The sea starts no wave of its own for ten seconds after yours. It can also be set to Rolling, Choppy or Still.
- **Follow a bird**, or press F, to see the waves that it remembers, the one that it expects and how low it dares to go.
- **Zoom** with the wheel, two fingers or the buttons.

To run it:

    stet run     # serves it at http://127.0.0.1:8080
    stet prove   # proves the claims
    stet test    # runs the tests, some of which need Chromium

## The rules

**A bird plans its retreat only from waves that it has already seen.**
- Proved: its plan is worked out from the waves in its memory and nothing else. A wave gets into that memory only after it has turned, on the waterline that the bird is watching.
- Proved: the plan's refuge is above every wave that's remembered, and the plan never allows a place from which the refuge can't be reached in time at the planned pace. After four waves that are alike and evenly spaced, the fifth is expected on the same beat and at the same reach, with no doubt.
- Only tested: that birds keep to their plans, that they do nothing about a wave until it's on the sand, that a rhythm makes them bold, and that a surprise sends them flying and leaves them wary.

**Morsels can be taken only from draining sand, and each is taken once.**
- Proved: sand drains for 130 ticks after the water leaves it, unless it's covered again. A probe finds a morsel exactly when one is there and the sand is draining, and it removes that one alone. Every morsel that has washed in is either still buried or was taken once.
- Only tested: that the sand is told where the water really is, and that a bird probes the sand under its own bill.

**Running and flying deduct fixed whole amounts from the energy that meals provide.**
- Proved: energy is always 900 for each meal, less 1 for each tick of running and 2 for each tick of flying that was paid for, and stays from 0 to 9,000. Feeding adds a meal exactly when a morsel leaves the sand. A bird arrives with a few earlier meals, and a tick is 1/60 of a second.
- Only tested: that a bird pays for each tick in which it runs or beats its wings, and that a worn-out flock recovers.

Walking, gliding and paddling are free, so no bird dies. One that's worn out walks, and floats if a wave catches it. One that's full rests up the beach.

Nothing about the picture, the tracks or the controls is proved. The tests in site/src/app.tests look in the picture for water, foam, wet sand, birds on foot and in the air, morsels, footprints, holes, grass, moonlight and the guide lines, and they read the panels. Sunset, dawn and the reflections have only been checked by eye, and all of it only on a software GPU.

## The code

It's all in site/src. Start with world.stet.

| | |
|-|-|
| rules/ | The proved rules, in whole numbers |
| shore/ | Waves, strokes, the beach and its tracks |
| birds/ | What birds do. They're given the waterline and the sand, and never the waves |
| picture/ | The shaders, which painter.stet draws in order. There are no images |
| app.stet, panels.stet, stage.stet | The page, and the loop that runs the world |

The page uses Stet's look, icons, tooltips, shortcuts, gestures and zoom buttons. It leaves out extra/zoomable's frame, which would take a drag for panning when here it's a stroke, and would enlarge the canvas's pixels where the camera redraws them sharply.
