# Keep to the Sunlight

A game of timing, at the pole of an airless moon. The sun circles the horizon every 60 hours, and the lit ground forms bridges that open and close. Lead an explorer in a solar-powered suit to eight finds, in craters that never see the sun, and carry each one to a sunny refuge.

It's a web page that draws on a 2D canvas, written in Stet. Stet's pages are experimental, and this one has only been tried in Chromium.

    stet run --watch    # serves the page, and needs Node 22.15 or later
    stet test           # the page's own tests need Chromium
    stet test --scripts # also plays 99 moons
    stet prove
    slow/every_moon.sh  # plays all 9,999, in over half an hour

## How to play

- **Look ahead.** Drag the sun along the timeline, and the map shows the light at that hour. The timeline has her skyline, which hides the sun when she'd be in shadow, and a bar for her charge.
- **Plan.** Click or tap the map to add a straight leg. A click on a find, a ▲ or the lander's picture means that place, and where they crowd together, the nearest. Wait fills the time up to the hour that you're looking at. Time stands still until you press Walk. A route can go on past the point where her suit would be empty. That part looks out of reach, and she stops short of it.
- **See when to leave.** While the plan has a step, the strip offers each opening wait from 0 to 59 hours, in place of all the waiting that the plan begins with. It marks and lists the good ones, which are those that give a plan with no warning, and any can be chosen. Sliding along it previews each, and letting go chooses one. The arrows beside it, or [ and ], go by an hour.
- **Drag the route.** A square bead marks each corner, which is where a leg ends. Dragging one straightens the walking leg on each side, by way of the new spot, and takes its waits along. Dragging any other step splits its leg there first. The step nearest the pointer is taken, then the one that she's on nearest to the hour shown, then the later. Escape, a second finger, or a drop off the map or where it began, cancels the drag. So does any other change of plan, while Walk drops it first. Her own spot can't be dragged, and nor can a wait that opens the plan. By keys, D picks up the step at the hour shown, the keys that plan a step move it, and D drops it.
- **Wait anywhere.** Linger puts in an hour's wait just after the hour shown, as part of any wait that's there already, and Hurry takes one out. Both leave the hour shown as it is. A drag or a choice of wait shows the plan's end, once it's let go.
- **Change your mind.** Undo takes back the latest change to the plan: a leg, a wait, a choice of wait, a drag, Linger, Hurry, Clear, Escape or a hint. One that leaves the moves as they were isn't a change. A step or a reload forgets the plans that were cleared or replaced, and Undo then takes legs off what's left. A rescue or a landing leaves no plan, and nothing to undo.
- **Mind the suit.** It holds 24. A step, or a wait, takes an hour. It gives 1 if it ends in sunlight, and takes 2 in shadow or 3 in lasting shadow. She has to arrive with some charge left: a step that empties the suit picks up no find, and reaches no refuge. The page warns before such a walk. Once her suit is empty, there's no strip, and nothing can be added or reshaped until the rover has come.
- **Call the rover.** It takes her to her last refuge, which is the one that she most recently stood on with some charge left. Passing over one counts, and so does waking at one, and the lander is a refuge like the others. She wakes at hour 0 of the day after next, with a full suit and no plan, and the finds in her bag go back where they lay. The ride logs no crossing, and her next one begins where she wakes. The warning before the walk names that refuge, which may be one that she reaches on the way. If the plan changes while the warning is up, she stays put until you press Walk again. Afterward the page says where she is, and the map shows her.
- **Read her log.** It lists her finds, refuges and lasting shadows, and her best crossing each way between two refuges, with the hours when it's open, which are those when a full suit would get across with enough charge to stay. One that's open at some hour beats one that never is. Otherwise the quicker wins, and on a tie the earlier stays, in older saves too. Chart draws it as a map. Hint plans a whole trip, with a new leg wherever its move changes, and zooms out only as far as it takes to show it clear of the panels, and never to under 2 pixels a mile. If it doesn't fit even then, which can happen on a small phone, the map shows her and as much of the start of it as there's room for. It's counted at the end, unless the plan was already that very route. Undo never lowers the count.
- **See her chart.** Once every find is safe, the ending shows all of it, with the panels beside it and nothing on top. It stays whole until you pan or zoom, and a rescue leaves it whole. It shrinks a little if she'd stick out past its edge. It also shrinks to make room for the strip while the plan has a step, except where that would make it under about 300 pixels on an upright phone. There the controls below it may need a scroll. Chart goes back to the map, and she can roam on in either.

Drag anywhere but the route to pan, or anywhere at all while she walks. Scroll or pinch to zoom. The map shows all of her, clear of the panels, as the page opens, after Find her, as she wakes and all through a walk, until you look elsewhere. It also keeps her out from under the news, if there's room. The page is laid out for screens from 360 by 553 upright, and from 667 by 375 sideways, where the plan stands beside the map and the log is below them. A name is drawn over any beads or figure that would hide it, and the sun comes in from the edge to get round a panel. "How to play" lists the keys. There are 9,999 moons, each made from its number. There's no ground beyond the map, since a moon must never change. So nothing there casts a shadow, and the edges are sunnier than real ground would be.

The browser keeps one expedition, and one plan.
- A reload brings back all that she hasn't yet walked of the plan, with its legs, and shows the light at its end. She stands still until you press Walk.
- A rescue that was saved when the rover only went to the lander still ends there, so the rest of that save replays as it was played.
- Each hint counts once, whichever tab asks for it, even if two ask at the same moment. It never takes back a step or stops a walk in another tab. An older save's hints still count, and a new expedition has none.
- A hint that was saved before hints came as legs is still one leg. A drag treats each wait inside it as a corner.
- Each tab has its own plan, and a reload gives the one that was changed last. A tab drops its plan when another moves her, but not when another plans or asks for a hint.
- Every tab follows the latest steps. One that missed some, while it slept or after its own save failed, catches up at its next step, rescue, landing or change of plan, which is dropped. A hint is given all the same, from where she has got to, unless that's on another moon.
- While the storage is full, the page says so and play goes on. All of it is saved at the next step or change of plan that finds room, unless another tab has saved steps first. A hint is the exception, since it never saves steps.
- If a save can't be resumed, the page says so and starts afresh. It keeps a copy in the browser as "expedition.refused" or "expedition.unread", and has no way to restore that.

## The rules, and how they're kept

The proofs are about the game's rules. For all of them, it's only tested that the page passes each click or key on to the right rule, and that it draws and words the answer rightly. The known limits are below.

**A spot is lit only when the sun clears its own horizon.**
- Proved: at each hour, a spot is lit exactly when all the ground toward the sun is lower, as seen from there, than the sun is. Those are just the hours when the sun is above its skyline. The horizon is measured along the sun's nearest ray, which passes within a sixteenth of a mile of the spot's middle, and it ends at the edge of the map. Every day has the same light, and a spot is in lasting shadow exactly when it's lit at no hour.
- Only tested: where the sun is at each hour, and how heights are read between samples, both of which the proof shares with the code. Also that the picture is bright on just the lit spots, which is checked for every spot and hour of moon 1, and that it changes when she lands on another moon.

**The preview always matches what happens.**
- Proved: each step that she takes gives the place, hour and charge that the preview had for it, and leaves the rest of the preview as it was. The hours that the timeline is given begin with that same preview, each with the light that she'd be in.
- Proved: any change of plan, looking ahead and pressing Play all leave her place, hour, charge, finds and log alone, and none sets her walking. A drag or a slide along the strip doesn't even change the plan until it's let go. The compiler also checks that she only takes a step in a walk, or as a save is replayed. These rest on Stet's experimental model of a page.
- Only tested: that a drop gives the plan that was shown. Also that she's left alone while the light plays on, and as a plan or a hint is saved, unless there's a newer save to catch up with.

**A wait is marked good exactly when choosing it gives a plan with no warning.**
- Proved: a wait is good exactly when the plan that it gives, walked from her place, hour and charge, ends with neither an empty suit nor a dead end ("She can't get to safety from there"). So a good wait never empties her suit on the way. Choosing a wait replaces all of the opening wait, and keeps every later move.
- Only tested: what counts as a dead end. The strip and the warning use the same list of dead ends, so a mistake in it would be in both. It's compared with the search that gives hints, in made-up light and at every find of every moon.

**An edit changes only the legs that it touches.**
- Proved: a drag changes only the walk to the corner and the walk on from it, and at most one leg on each side. The corner keeps its waits, and the rest of the route keeps its moves and its spots. A drop where it began changes nothing. A straight leg ends on its goal, in the fewest steps.
- Proved: Linger puts in one wait just after the hour that it's given, Hurry takes one out, and both keep every other move.
- Only tested: where the legs then end, and that a drag straightens the whole of each, which is compared with a plain model. Also which step a pointer takes, where it's dropped, and what cancels a drag.

**A plan that comes back is the same walk, from the same point.**
- Proved: Undo after any change of plan gives back just the plan that was there before, with its legs and all that could be undone then. Replacing a plan with the same moves changes nothing. A hint is counted exactly when it changes the moves, and no other change of plan is counted.
- Proved: a step or a rescue forgets the earlier plans, and Undo then takes off the last leg. A rescue, or a new expedition, has nothing to undo.
- Proved: a plan is saved with its moon, place, hour and charge, and its legs are resumed exactly when all four are the same.
- Only tested: that a step keeps the other legs as they were, and that Undo is enabled just when it has something to take back, both against a plain model. Also that each change is saved and read back, which plan wins between tabs, and what happens when the storage is full.

**Charge is gained and spent in whole units per step.**
- Proved: a step takes an hour, and changes her charge by a whole number, which is set by the light where it ends. Her charge stays within 0 to 24. The dark always costs something, sunlight never does, and an empty suit goes nowhere.
- Only tested: that those numbers are +1, −2 and −3.

**Finds are placed only where a tested route gets there and back.**
- Checked for every find, as its moon is made: a search proposes a route, and the page walks it with her own steps. Ground that hasn't room for eight such finds is thrown away.
- Proved: no find escapes that check. Each lies where the sun never shines, and its route leaves the lander at hour 0 with a full suit, reaches it, and returns without running out. A route works alike on any day.
- Checked for every hint, and proved never to be skipped: its route goes from where she stands, by way of its find unless she has that, to a refuge where she can wait a day. That this very route becomes her plan is only tested.
- Only tested: that the search finds the routes that exist, and so that making a moon ever finishes. slow/every_moon.sh makes all 9,999, finds a route to each refuge and back, and one to the lander from each refuge where she might wake, and finishes each moon by its hints, in the log's order. The gate does that for 99 of them. The search looks three days ahead, and so does the warning that a plan leaves no way to safety.

**A find is only safe once she has stood on it, and then on a refuge.**
- Proved: she starts with none. A step gives her a find exactly when it ends on that find with some charge left, and makes her bag safe exactly when it ends on a refuge with some charge left. Walking never loses one, and she never has two of one. A rescue empties her bag, and leaves what's safe. A moon is complete exactly when all its finds are safe.
- Only tested, on every moon: that its finds are all different and in different places. Of two on one spot, she'd only get the first.
- Only tested: that a refuge is sunny enough for a full suit to wait there for ever.

**The rover takes her to the refuge that the warning named, and a ride earns her nothing.**
- Proved: her last refuge begins as the lander, and a step that ends on a refuge with some charge left makes that her last. No other step changes it. She wakes there with a full suit, at hour 0 of the day after next. It's still her last refuge, and her next crossing begins there.
- Proved: if she walks a plan until her suit is empty, she wakes at the refuge that was worked out for it beforehand.
- Proved: a rescue never makes a find safe, raises a flag or logs a crossing, and she only wakes at a refuge that has her flag already.
- Only tested: that the warning and the news give that refuge's name, that a yes only counts for the plan that it was asked about, and that the map shows her. Also that an older save's rescue still ends at the lander, and that no refuge leaves her cut off from the lander, which is tried on every moon.

**A crossing goes where it says, when it says.**
- Proved: its moves lead from the first refuge that it names to the second. It's marked open at just the hours when a full suit could repeat them, get there, and then wait a day without running out.
- Proved: once an expedition's log has an open crossing from one refuge to another, it always has one.
- Only tested: that each crossing is logged, with the very moves that she made, and that the log keeps the best, which is compared with a plain ranking.

**A moon never changes, so a save goes on from where she was, and friends get the same moon.**
- Proved: each step and rescue is added to her journal, the list from which a save is replayed. A replay takes all of that list or refuses it, and never takes just a part.
- Only tested: that her journal is saved, and that a replay accepts it and gives back the same expedition. That's tried on generated walks, on every moon, and in the page on two whole expeditions that were saved in January 2027. Each moon's light, refuges, shadows and finds are compared with playtest/fingerprints.txt, whenever it's played by the scripts above.
- Only tested: that a tab never saves over a save that it missed, and that one which can't be resumed is reported and kept. The compiler checks that only the code for saving writes to the storage.
- Not guaranteed: that two tabs can save steps at once, since a browser has no lock on its storage. Planning only saves steps if there are some that couldn't be saved before.

**A hint never takes back a step, or stops a walk in another window.**
- Proved: once a tab has caught up, a hint leaves her journal alone, and one that changes the plan adds one to that tab's count. The compiler checks that it never calls the function that saves the journal.
- Only tested: that nothing else writes the journal, and that each hint is saved, read back and counted once. That's tried early, midway and late in a walk, in a window that's behind in several ways.

**When the page moves the map to show her, no panel hides her.**
- Only tested: she's looked for on the canvas, on small screens and in each corner of the map. The move that clears her, and the zoom for a hint, are compared with a plain search on generated frames and routes.

The rest of the log, the chart and the controls are only tested. That includes the ending, where the whole chart is tried in windows from 360 by 640 to 2560 by 1440.

## Known limits

REVIEWS.md has the steps for these, along with faults that have since been mended.
- Pressing G while the strip is held, and then letting go, stops her and starts her opening wait again.
- A double click on a dialog's button can reach the map and add a leg, which Undo takes off.
- After the browser resets its graphics, the ground is black until the hour shown changes, and her chart until a reload.
- After a reload, the ending gives the present day and tally, and not those that she finished with.
- On a phone, a swipe that begins on the strip chooses a wait and doesn't scroll. One along the charge bars doesn't move the sun, and may be taken as the browser's Back.
- On an upright phone, news covers her charge and the map's tools for a few seconds.
- Some keys do nothing on other keyboard layouts. With forced colors, the timeline's sun and the suit's cells can't be seen.
- A save that this version can't read isn't reported if another tab wrote it while this one was open. No copy of a lost save is kept if the storage is full.

## The code

In site/src, rules/ has the game and its claims, with no vars or views. picture/ draws it, state/ has the vars, and views/ has the markup. engine.stet names the heavy work, which runs as Wasm. A save is a moon's number and a journal of steps, with the plan and the hints kept apart, so a change to the terrain or the rules changes what an old save replays to. That's why the journal has two kinds of rescue. After such a change, run slow/every_moon.sh, whose program is in playtest/. If a fingerprint or a save in site/src/saves no longer matches, players' saves won't either, so mend the code and leave those files as they are.

The page uses Stet's look, icons, dialog, toasts, tabs, shortcuts and extra/gestures. It leaves out these parts:
- extra/zoomable enlarges its markup, but the marks on this map keep their size and the camera follows her. It uses the gestures underneath that part.
- extra/undo keeps a whole copy for each change, and a held key adds legs by the hundred. Undo also has to go on taking legs off when there's no history.
- widgets/range_slider has two thumbs. The strip needs one, so it's the browser's own slider.
- extra/data_table has nothing to do, since the log is short lists of notes.
- Tooltips aren't needed, since every button has words or a familiar icon.
