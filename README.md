# Keep to the Sunlight

This is a game of timing, at the pole of an airless moon. The sun circles the horizon every 60 hours, and the lit ground forms bridges that open and close. You lead an explorer whose suit charges in sunlight and runs down in the dark. Eight finds lie in craters that never see the sun, and your aim is to carry each one to a sunny refuge. Time stands still until you press Walk.

## Starting the game

You need Stet, and Node 22.15 or later. Run this in the project's folder, and open the address that it prints:

    stet run --watch

The game is a web page that draws on a 2D canvas. Stet's pages are experimental, and this one has only been tried in Chromium. No real phone has been tried, since touch and small screens were only emulated. On iOS, a tap on the strip of waits may do nothing, but the arrows beside it also choose a wait.

## Bringing a first find home

A new game begins on moon 1, with the explorer standing at her lander.

1. Press "Step outside".
2. Click the ◆ of Stillwater, which is in the crater just east of her, and then click the lander. That plans a walk there and back, and the page says "After 16 hours she'll be in sunlight, with 2 charge."
3. That's a close thing, so have her leave later. Under the timeline is a strip with a cell for each hour that she could wait first, and its tall, bright cells are the safe ones. Choose the wait of 6, so that the page says "She leaves in 6 hours."
4. Press Walk. She waits, dashes in and comes back. It's now Day 1, hour 22, she has 13 charge, and her log says "1 of 8 safe."

The other seven finds are further away. Drag the sun along the timeline to see where the light will be, and drag the route to bend it. If you're stuck, Hint plans a whole trip for you. If her suit runs out, a rover takes her back to a refuge. "How to play" lists the keys, and [the exact rules](#the-exact-rules) are below.

## What is proved, and what is only tested

A rule that's proved holds for every input, while one that's only tested has been tried on examples. The proofs are about the game's rules. For all of them, it's only tested that the page passes each click or key on to the right rule, and that it draws and words the answer rightly.

### The four rules of SPEC.md

**A spot is lit only when the sun clears its own horizon.**
- It's proved that at each hour, a spot is lit exactly when all the ground toward the sun is lower, as seen from there, than the sun is. Those are just the hours when the sun is above its skyline. The horizon is measured along the sun's nearest ray, which passes within a sixteenth of a mile of the spot's middle, and it ends at the edge of the map.
- It's proved that every day has the same light, and that a spot is in lasting shadow exactly when it's lit at no hour.
- Where the sun is at each hour, and how heights are read between samples, are only tested. The proof shares both with the code.
- It's only tested that the picture is bright on just the lit spots, which is tried for every spot and hour of moon 1, and that it changes when she lands on another moon.

**The preview always matches what happens.**
- It's proved that each step gives the place, hour and charge that the preview had for it, and leaves the rest of the preview as it was. The hours that the timeline is given begin with that same preview, each with the light that she'd be in.
- It's proved that any change of plan, looking ahead and pressing Play all leave her place, hour, charge, finds and log alone, and that none sets her walking. A drag or a slide along the strip doesn't even change the plan until it's let go. The compiler also checks that she only takes a step in a walk, or as a save is replayed. These rest on Stet's experimental model of a page.
- It's only tested that a drop gives the plan that was shown. It's also only tested that she's left alone while the light plays on, and as a plan or a hint is saved, unless there's a newer save to catch up with.

**Charge is gained and spent in whole units per step.**
- It's proved that a step takes an hour, and changes her charge by a whole number, which is set by the light where it ends. Her charge stays within 0 to 24. The dark always costs something, sunlight never does, and an empty suit goes nowhere.
- It's only tested that those numbers are +1, −2 and −3.

**Finds are placed only where a tested route gets there and back.**
- Every find is checked as its moon is made. A search proposes a route, and the page walks it with her own steps. Ground that hasn't room for eight such finds is thrown away.
- It's proved that no find escapes that check. Each lies where the sun never shines, and its route leaves the lander at hour 0 with a full suit, reaches it, and returns without running out. A route works alike on any day.
- Every hint is checked too, and it's proved that this is never skipped. Its route goes from where she stands, by way of its find unless she has that, to a refuge where she can wait a day. It's only tested that this very route becomes her plan.
- It's only tested that the search finds the routes that exist, and so that making a moon ever finishes.

### No expedition becomes impossible to finish

However badly a walk goes, she can still bring every find home. That isn't proved as a whole, but its main steps are checked.
- It's proved that when her suit is empty, the rover wakes her at a refuge, at hour 0 and with a full suit, and that the finds which are safe stay safe.
- It's only tested that from every refuge where she might wake, there's a route to the lander.
- From the lander, at hour 0 with a full suit, every find has its checked route there and back.
- It's only tested that each refuge has a route from the lander and back, and that following the hints, in the log's order, finishes each moon.

slow/every_moon.sh runs those tests on all 9,999 moons, and `stet test --scripts` runs them on 99. Nothing checks the reasoning that joins the steps, which is that she can always get back to a full suit at the lander at hour 0, if need be by running out again and taking the rover.

### The other rules

**A wait is marked good exactly when choosing it gives a plan with no warning.**
- It's proved that a wait is good exactly when the plan that it gives, walked from her place, hour and charge, ends with neither an empty suit nor a dead end ("She can't get to safety from there"). So a good wait never empties her suit on the way. Choosing a wait replaces all of the opening wait, and keeps every later move.
- What counts as a dead end is only tested. The strip and the warning use the same list of dead ends, so a mistake in it would be in both. It's compared with the search that gives hints, in made-up light and at every find of every moon.

**An edit changes only the legs that it touches.**
- It's proved that a drag changes only the walk to the corner and the walk on from it, and at most one leg on each side. The corner keeps its waits, and the rest of the route keeps its moves and its spots. A drop where it began changes nothing. A straight leg ends on its goal, in the fewest steps.
- It's proved that Linger puts in one wait just after the hour that it's given, that Hurry takes one out, and that both keep every other move.
- Where the legs then end, and that a drag straightens the whole of each, are only compared with a plain model. Which step a pointer takes, where it's dropped, and what cancels a drag are only tested.

**A plan that comes back is the same walk, from the same point.**
- It's proved that Undo after any change of plan gives back just the plan that was there before, with its legs and all that could be undone then. Replacing a plan with the same moves changes nothing. A hint is counted exactly when it changes the moves, and no other change of plan is counted.
- It's proved that a step or a rescue forgets the earlier plans, and that Undo then takes off the last leg. A rescue, or a new expedition, has nothing to undo.
- It's proved that a plan is saved with its moon, place, hour and charge, and that its legs are resumed exactly when all four are the same.
- That a step keeps the other legs as they were, and that Undo is enabled just when it has something to take back, are only compared with a plain model. It's only tested that each change is saved and read back, which plan wins between tabs, and what happens when the storage is full.

**A find is only safe once she has stood on it, and then on a refuge.**
- It's proved that she starts with none. A step gives her a find exactly when it ends on that find with some charge left, and makes her bag safe exactly when it ends on a refuge with some charge left. Walking never loses one, and she never has two of one. A rescue empties her bag, and leaves what's safe. A moon is complete exactly when all its finds are safe.
- It's only tested, on every moon, that its finds are all different and in different places. Of two on one spot, she'd only get the first.
- It's only tested that a refuge is sunny enough for a full suit to wait there for ever.

**The rover takes her to the refuge that the warning named, and a ride earns her nothing.**
- It's proved that her last refuge begins as the lander, and that a step that ends on a refuge with some charge left makes that her last. No other step changes it. She wakes there with a full suit, at hour 0 of the day after next. It's still her last refuge, and her next crossing begins there.
- It's proved that if she walks a plan until her suit is empty, she wakes at the refuge that was worked out for it beforehand.
- It's proved that a rescue never makes a find safe, raises a flag or logs a crossing, and that she only wakes at a refuge that has her flag already.
- It's only tested that the warning and the news give that refuge's name, that a yes only counts for the plan that it was asked about, that the map shows her, and that an older save's rescue still ends at the lander.

**A crossing goes where it says, when it says.**
- It's proved that its moves lead from the first refuge that it names to the second. It's marked open at just the hours when a full suit could repeat them, get there, and then wait a day without running out.
- It's proved that once an expedition's log has an open crossing from one refuge to another, it always has one.
- It's only tested that each crossing is logged, with the very moves that she made, and that the log keeps the best, which is compared with a plain ranking.

**A moon never changes, so a save goes on from where she was, and friends get the same moon.**
- It's proved that each step and rescue is added to her journal, the list from which a save is replayed. A replay takes all of that list or refuses it, and never takes just a part.
- It's only tested that her journal is saved, and that a replay accepts it and gives back the same expedition. That's tried on generated walks, on every moon, and in the page on two whole expeditions that were saved in January 2027. Each moon's light, refuges, shadows and finds are compared with playtest/fingerprints.txt, whenever the scripts play it.
- It's only tested that a tab never saves over a save that it missed, and that one which can't be resumed is reported and kept. The compiler checks that only the code for saving writes to the storage.

**A hint never takes back a step, or stops a walk in another window.**
- It's proved that once a tab has caught up, a hint leaves her journal alone, and that one which changes the plan adds one to that tab's count. The compiler checks that it never calls the function that saves the journal.
- It's only tested that nothing else writes the journal, and that each hint is saved, read back and counted once. That's tried early, midway and late in a walk, in a window that's behind in several ways.

**When the page moves the map to show her, no panel hides her.**
- This is only tested. She's looked for on the canvas, on small screens and in each corner of the map. The move that clears her, and the zoom for a hint, are compared with a plain search on generated frames and routes.

The rest of the log, the chart and the controls are only tested. That includes the ending, where the whole chart is tried in windows from 360 by 640 to 2560 by 1440.

## The exact rules

### The moon and the suit
- There are 9,999 moons, each made from its number. There's no ground beyond the map, since a moon must never change. So nothing there casts a shadow, and the edges are sunnier than real ground would be.
- The suit holds 24 charge. A step, or a wait, takes an hour. It gives 1 if it ends in sunlight, and takes 2 in shadow or 3 in lasting shadow.
- She has to arrive with some charge left. A step that empties the suit picks up no find, and reaches no refuge.
- The lander is a refuge like the others.

### Planning
- Dragging the sun along the timeline shows the light at that hour. The timeline has her skyline, which hides the sun when she'd be in shadow, and a bar for her charge.
- A click or a tap on the map adds a straight leg. One on a find, a ▲ or the lander's picture means that place, and where they crowd together, the nearest.
- Wait fills the time from the plan's end up to the hour that's shown.
- Linger puts in an hour's wait just after the hour shown, as part of any wait that's there already, and Hurry takes one out.
- While the plan has a step, the strip offers each opening wait from 0 to 59 hours, in place of all the waiting that the plan begins with. It marks and lists the good ones, which are those that give a plan with no warning, and any can be chosen. Sliding along it previews each, and letting go chooses one. The arrows beside it, or [ and ], go by an hour.
- A drag or a choice of wait shows the plan's end once it's let go, while Linger and Hurry leave the hour shown as it is.
- A route can go on past the point where her suit would be empty. That part looks out of reach, and she stops short of it.
- Undo takes back the latest change to the plan, which may be a leg, a wait, a choice of wait, a drag, Linger, Hurry, Clear, Escape or a hint. One that leaves the moves as they were isn't a change. A step or a reload forgets the plans that were cleared or replaced, and Undo then takes legs off what's left. A rescue or a landing leaves no plan, and nothing to undo.

### Dragging the route
- A square bead marks each corner, which is where a leg ends. Dragging one straightens the walking leg on each side, by way of the new spot, and takes its waits along. Dragging any other step splits its leg there first.
- The step nearest the pointer is taken, then the one that she's on nearest to the hour shown, then the later. Her own spot can't be dragged, and nor can a wait that opens the plan.
- Escape, a second finger, any other change of plan, or a drop off the map or where it began, cancels the drag. Walk drops it first.
- By keys, D picks up the step at the hour shown, the keys that plan a step move it, and D drops it.

### An empty suit
- The page warns before a walk that would empty her suit, and names the refuge that the rover would take her to, which may be one that she reaches on the way. If the plan changes while the warning is up, she stays put until you press Walk again.
- Once her suit is empty, there's no strip, and nothing can be added or reshaped until the rover has come.
- The rover takes her to her last refuge, which is the one that she most recently stood on with some charge left. Passing over one counts, and so does waking at one.
- She wakes at hour 0 of the day after next, with a full suit, and the page says where she is. The finds in her bag go back where they lay. The ride logs no crossing, and her next one begins where she wakes.

### Her log, hints and the ending
- Her log lists her finds, refuges and lasting shadows, and her best crossing each way between two refuges. Chart draws it as a map.
- A crossing is open at the hours when a full suit would get across with enough charge to stay, and the log gives those hours. One that's open at some hour beats one that never is. Otherwise the quicker wins, and on a tie the earlier stays.
- Hint plans a whole trip, with a new leg wherever its move changes. The search for it looks three days ahead, and so does the warning that a plan leaves no way to safety.
- The ending counts the hints, apart from any whose route was already the plan. Each counts once, whichever tab asks for it, even if two ask at the same moment. Undo never lowers the count, and a new expedition has none.
- Once every find is safe, the ending shows her whole chart, with the panels beside it and nothing on top. It stays whole, even through a rescue, until you pan or zoom. Chart goes back to the map, and she can roam on in either.
- That chart shrinks a little if she'd stick out past its edge. It also shrinks to make room for the strip while the plan has a step, except where that would make it under about 300 pixels on an upright phone. There the controls below it may need a scroll.

### The map and the screen
- Drag anywhere but the route to pan, or anywhere at all while she walks. Scroll or pinch to zoom.
- The map shows all of her, clear of the panels, as the page opens, after Find her, as she wakes and all through a walk, until you look elsewhere. It also keeps her out from under the news, if there's room.
- For a hint, the map zooms out only as far as it takes to show the route clear of the panels, and never to under 2 pixels a mile. If it doesn't fit even then, which can happen on a small phone, the map shows her and as much of the start of it as there's room for.
- A name is drawn over any beads or figure that would hide it, and the sun comes in from the edge to get round a panel.
- The page is laid out for screens from 360 by 553 upright, and from 667 by 375 sideways, where the plan stands beside the map and the log is below them.

### Saves and tabs
- The browser keeps one expedition, and one plan. A reload brings back all that she hasn't yet walked of the plan, with its legs, and shows the light at its end. She stands still until you press Walk.
- Each tab has its own plan, and a reload gives the one that was changed last. A tab drops its plan when another moves her. Planning or asking for a hint in one tab never takes back a step, stops a walk or drops the plan in another.
- Every tab follows the latest steps. One that missed some, while it slept or after its own save failed, catches up at its next step, rescue, landing or change of plan, which is dropped. A hint is given all the same, from where she has got to, unless that's on another moon.
- While the storage is full, the page says so and play goes on. All of it is saved at the next step or change of plan that finds room, unless another tab has saved steps first. Planning only saves steps if the storage lacks some, and a hint never does.
- If a save can't be resumed, the page says so and starts afresh. It keeps a copy in the browser as "expedition.refused" or "expedition.unread", and has no way to restore that.

### Older saves
- A rescue that was saved when the rover only went to the lander still ends there, so the rest of that save replays as it was played.
- Hints that were saved with her steps still count.
- A hint that was saved before hints came as legs is still one leg. A drag treats each wait inside it as a corner.
- An older save's crossings are ranked by today's rule.

## Known limits

- If you press G while holding the strip, she sets out. Letting go of the strip then stops her, and starts her opening wait over again.
- The second click of a double click on a dialog's button, such as "Walk anyway", can reach the map and add a leg. Undo takes it off.
- After the browser resets its graphics, as it does when a driver restarts, the ground is black until the hour shown changes, and her chart is black until a reload.
- The ending comes up again at each reload. If she has roamed on, it gives the present day and tally, and not those that she finished with.
- On a phone, a swipe that begins on the strip chooses a wait, and doesn't scroll the page. One along the timeline's charge bars doesn't move the sun, and may be taken as the browser's Back.
- On an upright phone, news such as that of a find covers her charge and the map's tools for a few seconds.
- Some keys do nothing on other keyboard layouts, such as W on a Russian one, or a ] that's typed with Option. With forced colors, as in a high-contrast mode, the timeline's sun and the suit's cells can't be seen.
- If another tab writes a save that this version can't read while this one is open, the next step here replaces it without a word, though a copy is kept. No copy of a lost save is kept if the storage is full.
- If two tabs save steps at the very same moment, one may be lost, since a browser has no lock on its storage.

## The code

The page is written in Stet, and its code is in site/src.

| Where | What's there |
|-|-|
| rules/ | The game's rules and their claims, with no vars or views. |
| state/game.stet | The moon, the expedition, and the five deeds that change and save them. Its parts in state/game/ have planning, drafts, hints and walking. |
| state/saving.stet | What the browser keeps, and how a tab follows the others. It counts hints by state/hints.stet, and older saves' hints are in rules/old_hints.stet. |
| state/viewpoint.stet | When the map moves. picture/camera.stet has the moves themselves. |
| picture/ | The drawing, and which spot or step a pointer means. |
| views/ | The markup, with a style sheet beside each view that needs one. |
| app.stet | The page, and the claims on which code may move her or write a save. |
| engine.stet | The heavy work, which runs as Wasm. |
| player.tests, saves.tests, sight.tests, paints.tests | What the page tests share: a player's steps and questions, saves, finding things on the screen, and colors. |

site/style.css has the colors and the shared parts. In site/styles, layouts.css says which screens get which layout, ending.css frames the ending's chart, and news.css places the messages.

These commands check it:

    stet prove
    stet test           # The page's own tests need Chromium.
    stet test --scripts # This also plays 99 moons.
    slow/every_moon.sh  # This plays all 9,999, in over half an hour.

A save is a moon's number and a journal of steps, with the plan and the hints kept apart, so a change to the terrain or the rules changes what an old save replays to. That's why the journal has two kinds of rescue. After such a change, run slow/every_moon.sh, whose program is in playtest/. If a fingerprint or a save in site/src/saves no longer matches, players' saves won't either, so mend the code and leave those files as they are.

The page uses Stet's look, icons, dialog, toasts, tabs, shortcuts and extra/gestures. It leaves out these parts:
- extra/zoomable enlarges its markup, but the marks on this map keep their size and the camera follows her. It uses the gestures underneath that part.
- extra/undo keeps a whole copy for each change, and a held key adds legs by the hundred. Undo also has to go on taking legs off when there's no history.
- widgets/range_slider has two thumbs. The strip needs one, so it's the browser's own slider.
- extra/data_table has nothing to do, since the log is short lists of notes.
- Tooltips aren't needed, since every button has words or a familiar icon.
