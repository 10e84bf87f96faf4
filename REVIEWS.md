# Reviews

## 2027-01-09, at 50b0a3f

**No bug was found.** All of this was on the built page, in Chromium.

- **Figure 9.** 1,000 random cases, many at the ends of the ranges, agreed with a separate model on every try's verdict, the advice and the lowest steady rate. So did the chosen try's dropped time, rings, length and last place. I also tried 30 odd entries, 21 links that were good, older or damaged, and edits that take away the chosen try. The largest case (539 tries) answered in under 0.2 s.
- **Figures 2, 6 and 7.** Drags past both ends, and 250 random drags, keys, resets and settings. The time always added up, and the machines' states always matched.
- **Figure 3.** 200 random dashes agreed with the model.
- **Figures 1, 4, 5 and 8.** The ends of the sliders, the tour in both directions, and the switches. The level was played by key and by pointer, with no presses and after starting over, and was replayed under the cures.
- **Small screens.** Links opened at figure 9 in windows from 320 to 1,024 pixels wide, with no sideways scroll. A finger that scrolls over a strip changes nothing.

### For the owner to decide

These follow the tickets or README.md, so they aren't bugs, but each could mislead a designer. Each starts from figure 9 as it opens.

1. **The advice is only for steps of 20 ms, and figure 9 doesn't say so.** With a longest frame of 250 ms it says "Ask for fixed steps". An engine team that gives her 30 steps a second hasn't cured it: in figure 6, that jump "Misses the ledge" with a step of 33 ms. It goes the other way too. With a height of 160 cm it says "No cure is enough, so retune the jump", though the steady 60 fps run lands, and so would 60 fixed steps a second. Should the figure name the step?
2. **"No cure is needed" doesn't hold for two long frames.** With a longest frame of 70 ms, or one of 500 ms under a cap of 71, she lands in 37 of 37. In figure 2, drag the first boundary to 65.6 ms and leave the 60 ms frame that it opens with. No frame is as long as 70 ms, and the same jump "Misses the ledge". The small print does say that only one is tried. The other half of that gap seems harmless: in some 64,000 cases in my model where every try landed, no shorter frame that I tried made one fail.
3. **A Pip who ends up standing on the ledge may be counted as not landing.** In the fields' order, type 8, 10, 20, 70, 80, 35, 30, 40 and 500. She clips the ledge's corner on the way up, and comes down on top of it in every try. The page says "Goes through the ledge", "Lands in 0 of 27 tries" and "Ask for swept checks", for a jump that a player would see succeed.
4. **Typed numbers can't be got back.** Opening a link in the same tab replaces them, even a link that can't be read, and Back doesn't restore them. After editing a case that came from a link, the address still holds the old one. So a reload loses the edits, and a designer who copies the address bar sends the wrong case.

## 2027-01-09, at e63e807

**Two bugs were found.** This review looked where the one above didn't, on the built page in Chromium. Phones were emulated.

### Bugs

1. **On a phone with large text, or a small one, figure 5 hides the words that explain the cures.**
   - *Input.* Set the browser's font size to 24 pixels ("Very large"), open the page at 390 by 664, and scroll from figure 4 to "Where the time goes".
   - *Right answer.* "Three cures" and the four passages after it can be read. SPEC.md has scrolling introduce the three cures, and these passages are where that's done.
   - *What it did.* The figure is 777 pixels tall and stays at the top, so the words pass behind it, while its switches flip with no explanation. I scrolled through in steps of 4 pixels, and none of the 15 headings and paragraphs ever showed its first line.
   - *Other sizes.* It's the same with the usual font at 260 by 443, which is that phone at 150% zoom. With a 20 pixel font at 360 by 560, the last three passages never show. With the usual font and no zoom, 320 by 454 leaves a strip of 6 to 21 pixels for the words, and 500 by 520 leaves 39. At 390 by 664 with the usual font, they can all be read.
2. **In figure 9, Pip runs into a block that stands on the floor, even with swept checks.** This is a small one, since the verdict and the advice are right.
   - *Input.* In the fields' order, type 6, 8.8, 20, 200, 30, 30, 60, 500 and 500, so that the ledge is as thick as it's high. Turn on swept checks, and play try 1 to its end.
   - *Right answer.* She stops at the block's face, 200 cm along, as she does with a thickness of 31 cm. No gap is drawn under it, and the essay says that a swept move stops "at the first thing it meets".
   - *What it did.* She goes through the face and ends 300 cm along, a meter inside the block, with no ring. README.md's "Touching a surface isn't crossing" lets the proofs allow this, but a designer sees swept checks fail.

### Tried, with nothing wrong

- **Against a separate model.** Figure 1 at all 135 rates, where figure 9's steady run agreed too. Figure 4 at all 32 settings. Figure 6's totals and verdict, and figure 7's rows at a random step, for all 920 pairs of step and limit, with the frames that they open with.
- **Figure 8.** 70 runs played by key, with up to 41 presses, and replayed with fixed steps and swept checks on and off. All 1,120 cards agreed with the model. The dare to get all four to the flag with no cures can be won, with presses at 1.935, 2.932 and 4.697 s. That run worked by touch too, upright and sideways.
- **Figure 5.** All six settings of the switches agreed with the essay's words. The tour reached every stop in 14 windows, from 320 to 2,560 pixels wide.
- **The browser.** After leaving and coming back, with its page cache or without, or reloading, no control disagreed with its figure. In figure 9 I tried undo, an input method, and typing while the last try was chosen. A link copied from a plain http address pasted correctly.
