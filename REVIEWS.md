# Reviews

## 2027-01-09, at 29d8d5e
Two small bugs, both in the page. No proved rule broke.

**Tried.** Thirty untouched years on the page's seed, measuring calves, deaths and snow. Four years of random strokes, on and off the map, with three seeds, checking takeoffs, bites, blood, deaths, the herd's size and the calves' speed at each step. Eleven ways of burying the pasture. In Chromium, on its software GPU: a famine, the book into year 3, 15 window sizes, strokes while the GPU is away, a stroke that ends on the toolbar, picking a deer twice, and a reload.

### Bugs
1. **Strokes made while the GPU is away change the valley.**
   - Input: at 800 by 500, pause at the opening, with Snow in hand. Take the GPU away for 10 s (`tab.lose_gpu(missing_for: 10s)`). After 5 s, drag from pixel (300, 300) to (700, 320), and wait for the picture.
   - Right: nothing changes. The page has put its tools away and says "The valley is as you left it.", and a viewer may well poke at a page that has stopped.
   - Seen: the valley comes back with an 80 m band of snow across the pasture, and the almanac says 22% snow. Without the drag it says 18%. There's no undo.
2. **On many phones held sideways, the book covers part of the almanac.**
   - Input: at 740 by 360, follow a deer and open Years.
   - Right: all three panels can be read, as at 667 by 375 and 844 by 390. README.md gives sizes from 320 by 640 to 844 by 390, though it tests only six.
   - Seen: the book lies over the almanac's right 70 pixels. It hides the word "snow", and by year 3 the ends of the sentence's lines too. They also overlap at 736 by 414, 780 by 360 and 800 by 360. At 568 by 320, a calf's card covers the start of the sentence.

### For the owner to decide
- **Should the famine sentence wait its turn?** The almanac keeps each sentence for 2 s, which is 8 of the valley's seconds in fast forward. Bury the whole valley in a pause, and press F. From "84 deer, 17 starving" to "84 deer, 38 starving", 1.4 s, it still said "Few flies can take off, so the herd eats while it can." The last ticket asks for the hunger sentence while a fifth are starving. The empty valley's sentence doesn't wait.
- **Should a starving herd look farther for food?** At the opening, paint strokes across the valley every 8 m from y = 24 to 96, eight times each. The herd stays on the snow at (84, 50) with good grazing 33 m away, and 83 of 84 are dead by 200 s. With y = 32 to 80, twenty times each, it stays at (90, 18) after eating that bare, with good grazing 25 m away, and 30 are dead by 200 s.
- **Should a hungry calf leave its mother's island?** README.md says that it does, and the ticket that it takes the island that she takes. Untouched, through four summers, a calf is grazing for 32% of the time that its mother is cooling. Calf 106 was over 10 m from its cooling mother for 21 s on end, up to 539 s.
- **Are this many dead calves wanted?** Untouched, 35 of the 89 born in years 2 to 4 starve before their first winter. The herd still ends those years with 104, 102 and 113.
- **Should a calf that huddles by its grazing mother say "Pressing into the herd."?** It's going to her, wherever the herd is. That's 8% of a calf's time in the first summer, and the almanac counts it as huddling.

## 2027-01-09, at ff7e3f4
Two more small bugs, both in the page. The code is as it was at the review above, so its findings stand.

**Tried.** The built site in Chromium, on its software GPU, with the browser's own mouse, pen, touch and key events: two buttons or keys at once, a release outside the window, shortcuts after the focused panel has closed, odd pinches and turns of the wheel, and windows from 1 by 1 to 9,000 by 300. Thirty years in that page with the book open, watching its memory, and then scrolling to year 1 in five windows. In a test's tab: 150 random steps, ten minutes hidden, and a resize during a stroke. In the world: the cards' and the almanac's words against what the animals were doing for three years, stuck deer for four, each death for ten, bites on thin snow, and long use of each tool. Times below are the valley's seconds from the opening.

### Bugs
1. **A pinch paints snow if its second finger lands on the book.**
   - Input: on a touch screen of 390 by 844, pause at the opening, with Snow in hand, and open Years. Put a finger at pixel (200, 560), and 30 ms later another at (180, 680), which is on the book. Spread them to (260, 360) and (150, 710), and lift both.
   - Right: no snow. README.md says that a second finger within a fifth of a second "makes it a pinch, which leaves no mark", and that the tools go on working beside the book. With the book closed, the same fingers zoom and leave none.
   - Seen: no zoom, and a band of snow over 30 m long through the middle of the herd. The almanac goes from 18% snow to 20%, and there's no undo. The book grows by a row each year, up to 290 pixels, so it gets easier to hit.
2. **A deer's card says that it's putting up with bites when the valley has no flies.**
   - Input: follow Bull 78 from the opening, touch nothing, and pause as year 2 begins, at 260 s.
   - Right: "Grazing in peace.", or anything else that's true. He was last bitten at 185 s, and the card is there to show what he's weighing.
   - Seen: "Still putting up with the bites, to eat.", under a sting bar that's empty, while the almanac counts 0 hunting, 0 fed, 0 waiting and 0 chilled. At 259 s, 81 of the 82 deer have that sentence, and at 270 s, 76 still do.

### For the owner to decide
- **Should a starving deer run past food?** README.md leaves it to tests whether a deer that chooses food finds any. Untouched, Cow 27 is starving from 687 s. She runs 50 m with the herd, mostly over good grazing, and eats none of it. Then she "grazes" in the eastern tarn until she has nothing left, and dies at 717 s, just after reaching rich grass. Of the 206 deer that die in ten untouched years, 110 ran for at least 10 of their last 30 seconds.
- **Should a herd on the run count as grazing?** Untouched, from 310 to 322 s, all 114 deer are running west, and losing energy. The almanac says "114 grazing", "0 running" and "the herd eats while it can", and Bull 78's card says "Grazing in peace." Over four years, a deer that's counted as grazing is going too fast to eat for 35% of the time.
- **Should Space paint for a viewer who's using the mouse?** Click anywhere in the valley, take Snow, and press Space, as one might to pause. Snow lands in the middle of the window, where the herd is at the opening. No crosshair is shown until then.
- **Should the wheel take the camera back to the followed deer?** Follow Bull 78, zoom in twice, and drag the map 60 m to look at the eastern tarn. One notch of the wheel over the tarn sends the camera all the way back to him, so the wheel can't zoom in on anything else while a card is open.
- **Should a breeze show in a pause?** A drag with Breeze draws nothing until the valley runs again, though Snow and Sun show at once. It looks as if the tool had failed.
