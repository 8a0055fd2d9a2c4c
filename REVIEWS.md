# Reviews

## 2027-01-08, of ae1652b

I played the built page in Chromium, in real time, with a mouse, keys and emulated touch. I haven't tried a real phone.

These showed nothing wrong:
- Random play on moons 1, 7 and 4242, with drags, Linger, hints, Undo, reloads and 23 rescues. Each walk matched its preview, the strip agreed with the warning, and she woke where the question said.
- The search behind Hint, for every find from every refuge of all 9,999 moons, with a full suit at hours 0 and 30. Its limit of three days never cost a hint.
- A save of 20,000 steps, a plan of 1,500 legs, blocked storage, odd moon numbers, keys behind each dialog, a shaky tap on the route, and a step or a landing in another tab.

### Bugs, worst first

Each begins with a new expedition on moon 1, in a window of 1280 by 800, unless it says otherwise.

**1. A hint in a second window saves over her latest step, and wipes the plan that she's walking.**
- Input: in window A, press Hint for The Icebox. Open the page in window B. Press Walk in A, and a second or two later, press Hint for The Icebox in B.
- Right: she walks on, and both hints count. README.md says that a tab keeps its plan when another asks for a hint, and never saves over a save that it missed. It allowed only for two saves "within a few milliseconds".
- Seen: in 12 tries of 20, she went back a step and stopped, and A's plan was gone, with no message. In one, A saved hour 8, B saved hour 7 over it 63 ms later, and A then showed "Day 1, hour 7" and "Click or tap the map to plan a walk." In 3 of the other 8, B's hint was dropped from the count.

**2. On a phone that's held sideways, a hint shrinks the map to a speck.**
- Input: on a touch screen of 844 by 390, or 932 by 430, press Hint for The Icebox.
- Right: the route can be seen on the map, since a hint "brings all of it into view".
- Seen: the whole moon becomes smaller than her figure. The frame is black, but for the sun and one heap of marks. It stays so after Find her, and while she walks.

**3. On the same phone, the suit's panel hides her, even as she wakes.**
- Input: on a touch screen of 844 by 390, walk 12 steps east, and call the rover.
- Right: "the map shows her", as README.md and the ticket both say.
- Seen: she's behind the suit's panel, and can barely be made out. It's the same on the first screen, and after Find her. The map's tools also cover the end of that panel, with its "/ 24".

**4. A mouse click on the wait next to the chosen one does nothing.**
- Input: press Hint for Stillwater, whose good waits include 48 but not 47 or 49. Click the middle of the strip's cell for 47, and then the middle of the cell for 48.
- Right: "She leaves in 48 hours", with 4 charge at the end. README.md says that any wait can be chosen, and this is the usual way to mend a near miss.
- Seen: it still says "She leaves in 47 hours" and "Her suit would be empty after 62 hours." It happens all along the strip, in either direction, and at 900 by 700 too. It's right at 1920 by 1080, and with a finger.

**5. If G is pressed while the strip is held, letting go makes her wait all over again.**
- Input: click Stillwater and then the lander. Slide the strip to 20, press G without letting go, and let go a second later.
- Right: she sets out at hour 20, as was shown when she began to walk. Letting go without moving chooses nothing new.
- Seen: at hour 4 she stopped, and "She leaves in 16 hours" went back to "She leaves in 20 hours", which is hour 24. The charge at the plan's end went from 8 to 7.

**6. A save that can't be resumed isn't always reported, or always kept.** README.md promises both. It takes a damaged save, or one from another version of the page, so I wrote these by hand.
- Input: with the page open, have another tab save a journal with an entry that this version doesn't know, as a later version might. Then take a step. Seen: the step replaces that save, and the page never says so. There is a copy, as "expedition.unread".
- Input: save 300 waits and then a "rescue", fill the rest of the storage, reload, and take a step. Seen: the page says that it couldn't resume, but the step replaces the save, and there's no copy under any key.

### For the owner to decide

- **Should a save that's been set aside be restorable?** README.md says that it isn't. The journal has just gained a kind of entry, so after a rollback, anyone who has been rescued since would start afresh, with no way back to their expedition.
- **Should a double click on a dialog's button reach the map?** Plan 14 steps east, press Walk, and double-click "Walk anyway". The second click adds a leg of 12 steps, and she doesn't set out. Undo takes it off.

## 2027-01-08, second review, of d7c8fc5

The code is the same as in the review above, so I looked where that one didn't. I played the built page in Chromium, in real time. Touch, phone sizes and keyboard layouts were emulated.

These showed nothing wrong:
- About 22,000 random actions, with keys pressed while the mouse or two fingers were held, and the window resized, both in a new expedition and after the ending. Nothing panicked, and each of 88 reloads kept her hour, her charge and the plan's outcome.
- The dead-end warning, at 20,000 random places, hours and charges on moons 1 to 500. It always agreed with the search. Of 8,000 of those starts, each that wasn't a dead end got a hint for the find that I asked about. This was through the rules, and not the page.
- Keys after the focused button is disabled or gone, Caps Lock, the other mouse buttons, and Enter held down on "Another moon".
- A second window that follows a save of 3,400 steps, and 40 landings in a row. The walk didn't slow, memory leveled off, and no landing took a second.

### Bugs, worst first

They're numbered on from those above. Each begins with a new expedition on moon 1.

**7. On an upright phone, the suit's panel hides her whenever she walks far north.**
- Input: on a touch screen of 360 by 700, tap the map 9 steps north of her, and press Walk.
- Right: she stays in sight, since README.md says that "the camera follows her". This is the size of phone that the ticket and the tests use.
- Seen: the camera carries her along behind the suit's panel, and leaves her there, with only the tips of her boots showing. At 390 by 664, after 11 steps north, all of her is behind it. Unlike bug 3, this needs no sideways phone.

**8. After the browser resets its graphics, the map goes black, and her chart stays black until a reload.**
- Input: in a window of 1280 by 800, with a canvas that the GPU draws, have the browser lose its graphics and get them back, as it does when a driver restarts. I ran Chromium with `--enable-gpu --use-angle=swiftshader --ignore-gpu-blocklist`, and sent it DevTools' `Browser.crashGpuProcess`. The canvas got "contextlost", and then "contextrestored". Move the mouse over the map, look an hour ahead, and show the chart.
- Right: the map comes back with its light, and the chart shows the ground that she has charted.
- Seen: the map is empty. Moving the mouse brings back her and the marks, but on black ground, so nothing looks lit while her suit says "In sunlight". The ground returns when the hour shown changes. On the chart, all that she has charted is still solid black, with no sunny ground or lasting shadows. The page says nothing, and a reload mends it.

**9. Bug 2 also happens on a short phone that's held upright.**
- Input: on a touch screen of 375 by 553, which is about what a small phone has left inside its browser's bars, press Hint for The Icebox.
- Right: the route can be read, as it can at 360 by 700.
- Seen: the whole moon shrinks to under 90 pixels across, in a frame of 375. The route of 78 hours is a short smear, in a heap of marks that overlap.

### For the owner to decide

- **Should a crossing that's never open replace one that works?** README.md says that the log keeps the quickest. On moon 14, I logged Ember Crest → Marigold Rim as 33 hours, open at 22 hours of the day. Then I left Ember Crest at hour 39 with a full suit, and walked straight there in 29. The entry became "It never leaves her enough charge to stay.", and no slower walk can replace that. Four of the first 100 moons have such a straight line.
- **Should the ending keep the day and the tally that she finished with?** It comes back at each reload, with the present ones. I finished moon 1 at "Day 8, hour 27" with no rescue, roamed until her suit was empty, and called the rover. After a reload, it said "Day 10, hour 0. She sits down and lays them out in a row.", and "Rescues 1".
- **Should these two swipes do what they do?** Both are at 360 by 700.
  - A swipe up toward the log, if it begins on the strip, chooses a wait and doesn't scroll. It turned the hint for The Icebox into "Her suit would be empty after 55 hours."
  - A finger that's dragged along the timeline's charge bars doesn't move the sun, though a mouse does. A long drag to the right was taken as the browser's Back, and left the game.
- **Should news cover her charge on a phone?** At 360 by 700, "A clear lens! Now get back to the light." lies over the suit's panel and the map's tools for about five seconds, in the middle of her dash.
- **Should other keyboards and high contrast be catered for?** With a Russian layout, the W key does nothing, and nor does a ] that's typed with Option, as on a German Mac. With forced colors, the timeline's sun can't be seen, and the suit's cells are blank.
