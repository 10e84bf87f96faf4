# Reviews

## 2027-01-09, at 50b0a3f

**No bug was found.** All of this was on the built page, in Chromium.

- **Figure 9.** 1,000 random cases, many at the ends of the ranges, agreed with a separate model on every try's verdict, the advice and the lowest steady rate. So did the chosen try's dropped time, rings, length and last place. I also tried 30 odd entries, 21 links that were good, older or damaged, and edits that take away the chosen try. The largest case (539 tries) answered in under 0.2 s.
- **Figures 2, 6 and 7.** Drags past both ends, and 250 random drags, keys, resets and settings. The time always added up, and the machines' states always matched.
- **Figure 3.** 200 random dashes agreed with the model.
- **Figures 1, 4, 5 and 8.** The ends of the sliders, the tour in both directions, and the switches. The level was played by key and by pointer, with no presses and after starting over, and was replayed under the cures.
- **Small screens.** Links opened at figure 9 in windows from 320 to 1,024 pixels wide, with no sideways scroll. A finger that scrolls over a strip changes nothing.

### For the owner to decide

These follow the tickets or README.md, so they aren't bugs, but each could mislead a designer. Each starts from figure 9 as it opens.

1. **The advice is only for steps of 20 ms, and figure 9 doesn't say so.** With a longest frame of 250 ms it says "Ask for fixed steps". An engine team that gives her 30 steps a second hasn't cured it: in figure 6, that jump "Misses the ledge" with a step of 33 ms. It goes the other way too. With a height of 160 cm it says "No cure is enough, so retune the jump", though the steady 60 fps run lands, and so would 60 fixed steps a second. Should the figure name the step?
2. **"No cure is needed" doesn't hold for two long frames.** With a longest frame of 70 ms, or one of 500 ms under a cap of 71, she lands in 37 of 37. In figure 2, drag the first boundary to 65.6 ms and leave the 60 ms frame that it opens with. No frame is as long as 70 ms, and the same jump "Misses the ledge". The small print does say that only one is tried. The other half of that gap seems harmless: in some 64,000 cases in my model where every try landed, no shorter frame that I tried made one fail.
3. **A Pip who ends up standing on the ledge may be counted as not landing.** In the fields' order, type 8, 10, 20, 70, 80, 35, 30, 40 and 500. She clips the ledge's corner on the way up, and comes down on top of it in every try. The page says "Goes through the ledge", "Lands in 0 of 27 tries" and "Ask for swept checks", for a jump that a player would see succeed.
4. **Typed numbers can't be got back.** Opening a link in the same tab replaces them, even a link that can't be read, and Back doesn't restore them. After editing a case that came from a link, the address still holds the old one. So a reload loses the edits, and a designer who copies the address bar sends the wrong case.
