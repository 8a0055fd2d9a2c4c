# Keep to the Sunlight

A game of timing, at the pole of an airless moon. The sun circles the horizon every 60 hours, and the lit ground forms bridges that open and close. Lead an explorer in a solar-powered suit to eight finds, in craters that never see the sun, and carry each one to a sunny refuge.

It's a web page that draws on a 2D canvas, written in Stet. Stet's pages are experimental, and this one has only been tried in Chromium.

    stet run --watch    # serves the page, and needs Node 22.15 or later
    stet test           # the page's own tests need Chromium
    stet prove

## How to play

- **Look ahead.** Drag the sun along the timeline, and the map shows the light at that hour. The timeline has her skyline, which hides the sun when she'd be in shadow, and a bar for her charge.
- **Plan.** Click or tap the map to add a straight leg. Wait fills the time up to the hour that you're looking at. Time stands still until you press Walk.
- **Mind the suit.** It holds 24. A step, or a wait, takes an hour. It gives 1 if it ends in sunlight, and takes 2 in shadow or 3 in lasting shadow. If the suit runs out, a rover takes her to the lander, which costs more than a day and the finds in her bag.
- **Read her log.** It lists her finds, refuges and lasting shadows, and her quickest crossing each way between two refuges, with the hours when it's open. Chart draws it as a map. Hint plans a whole trip, and is counted at the end.

Drag to pan, and scroll or pinch to zoom. "How to play" lists the keys. The browser keeps one expedition, but not a plan that she hasn't walked yet. There are 9,999 moons, each made from its number.

## The rules, and how they're kept

**A spot is lit only when the sun clears its own horizon.**
- Proved: at each hour, a spot is lit exactly when all the ground toward the sun is lower, as seen from there, than the sun is. The skyline's slope agrees. The horizon is measured along the sun's nearest ray, which passes within a sixteenth of a mile of the spot's middle, and it ends at the edge of the map.
- Only tested: where the sun is at each hour, and how heights are read between samples, both of which the proof shares with the code. Also that the picture is bright on just the lit spots, which is checked for every spot and hour of moon 1.

**The preview always matches what happens.**
- Proved: each step that she takes gives the place, hour and charge that the preview had for it, and leaves the rest of the preview as it was.
- Only tested: that the map, the timeline and the words show that preview.

**Charge is gained and spent in whole units per step.**
- Proved: a step takes an hour, and changes her charge by the whole number for the light where it ends, within 0 to 24. The dark always costs something, sunlight never does, and an empty suit goes nowhere.
- Only tested: that those numbers are +1, −2 and −3.

**Finds are placed only where a tested route gets there and back.**
- Checked for every find, as its moon is made: a search proposes a route, and the page walks it with her own steps. Ground that hasn't room for eight such finds is thrown away.
- Proved: no find escapes that check. Each lies where the sun never shines, and its route leaves the lander at hour 0 with a full suit, reaches it, and returns without running out. A rescue puts her back in that position, and a route works alike on any day. A hint passes the same check, from where she stands to a refuge where she can wait a day.
- Only tested: that the search finds the routes that exist, and so that making a moon ever finishes. The tests make three moons. The search looks three days ahead, and the warning that a plan leaves no way to safety rests on it.

It's also proved that a crossing is marked open at just the hours when a full suit could repeat its moves. Recording those moves and wording the hours are only tested, as are the rest of the log, the chart, saving and the controls.

## The code

In site/src, rules/ has the game and its claims, with no vars or views. picture/ draws it, state/ has the vars, and views/ has the markup. engine.stet names the heavy work, which runs as Wasm. A save is a moon's number and a journal of steps, so a change to the terrain or the rules changes what an old save replays to.

The page uses Stet's look, icons, dialog, toasts, tabs, shortcuts and extra/gestures. It leaves out these parts:
- extra/zoomable enlarges its markup, but the marks on this map keep their size and the camera follows her. It uses the gestures underneath that part.
- extra/undo restores whole earlier values, and an earlier plan may have steps that she has since walked.
- extra/data_table has nothing to do, since the log is short lists of notes.
- Tooltips aren't needed, since every button has words or a familiar icon.
