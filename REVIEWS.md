# Reviews

## 2027-01-09, at 29d8d5e
Two small bugs, both in the page. No proved rule broke.

**Tried.** Thirty untouched years on the page's seed, measuring calves, deaths and snow. Four years of random strokes, on and off the map, with three seeds, checking takeoffs, bites, blood, deaths, the herd's size and the calves' speed at each step. Eleven ways of burying the pasture. In Chromium, on its software GPU: a famine, the book into year 3, 15 window sizes, strokes while the GPU is away, a stroke that ends on the toolbar, picking a deer twice, and a reload.

### Bugs
1. **Strokes made while the GPU is away change the valley.**
   - Input: at 800 by 500, pause at the opening, with Snow in hand. Take the GPU away for 10 s (`tab.lose_gpu(missing_for: 10s)`). After 5 s, drag from pixel (300, 300) to (700, 320), and wait for the picture.
   - Right: nothing changes. The page has put its tools away and says "The valley is as you left it.", and a viewer may well poke at a page that has stopped.
   - Seen: the valley comes back with an 80 m band of snow across the pasture, and the almanac says 22% snow. Without the drag it says 18%. There's no undo.
2. **On many phones held sideways, the book covers part of the almanac.**
   - Input: at 740 by 360, follow a deer and open Years.
   - Right: all three panels can be read, as at 667 by 375 and 844 by 390. README.md gives sizes from 320 by 640 to 844 by 390, though it tests only six.
   - Seen: the book lies over the almanac's right 70 pixels. It hides the word "snow", and by year 3 the ends of the sentence's lines too. They also overlap at 736 by 414, 780 by 360 and 800 by 360. At 568 by 320, a calf's card covers the start of the sentence.

### For the owner to decide
- **Should the famine sentence wait its turn?** The almanac keeps each sentence for 2 s, which is 8 of the valley's seconds in fast forward. Bury the whole valley in a pause, and press F. From "84 deer, 17 starving" to "84 deer, 38 starving", 1.4 s, it still said "Few flies can take off, so the herd eats while it can." The last ticket asks for the hunger sentence while a fifth are starving. The empty valley's sentence doesn't wait.
- **Should a starving herd look farther for food?** At the opening, paint strokes across the valley every 8 m from y = 24 to 96, eight times each. The herd stays on the snow at (84, 50) with good grazing 33 m away, and 83 of 84 are dead by 200 s. With y = 32 to 80, twenty times each, it stays at (90, 18) after eating that bare, with good grazing 25 m away, and 30 are dead by 200 s.
- **Should a hungry calf leave its mother's island?** README.md says that it does, and the ticket that it takes the island that she takes. Untouched, through four summers, a calf is grazing for 32% of the time that its mother is cooling. Calf 106 was over 10 m from its cooling mother for 21 s on end, up to 539 s.
- **Are this many dead calves wanted?** Untouched, 35 of the 89 born in years 2 to 4 starve before their first winter. The herd still ends those years with 104, 102 and 113.
- **Should a calf that huddles by its grazing mother say "Pressing into the herd."?** It's going to her, wherever the herd is. That's 8% of a calf's time in the first summer, and the almanac counts it as huddling.
