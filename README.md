# Same Jump, Different Frame Rate

An interactive essay for game designers, about bugs that appear only on certain machines. It's one web page with no server, written in Stet. Stet's pages are experimental, and this one has been tried only in Chromium.

    stet run --watch    # serves it at http://127.0.0.1:8080, and needs Node 22.15 or later
    stet test           # runs the tests, of which the page's need Chromium
    stet prove          # proves the claims
    stet release        # writes the site to site/dist

Read it from the top, and play with each figure.

1. The same jump runs at four frame rates, beside the true curve.
2. You drag a frame boundary into a stutter. The arrow keys move it too, Shift with an arrow chooses another, and Escape gives up a drag.
3. A dash skips a thin wall, or doesn't, by luck.
4. Friction changes with the speed of the machine.
5. Scrolling turns on fixed steps, swept checks and blending. The page finds out which problem each cures by running the scenes with it and without it.
6. The stutter comes back with every cure on, over an account of where its time goes.
7. The machines' states are laid side by side after the same step.
8. You play a level on all four machines with one button, and replay your run under any cures.

## The rules, and what's proved

The proofs are about the engine in site/src/rules, and cover every call that returns.

**With fixed steps, the same inputs give exactly the same state after the same number of steps.** That's proved for any two sets of frames, whatever their step limits, and with blending on or off (`same_state_at_any_frame_rate`). An input is a press of Jump at a time on the game's own clock.

**Elapsed time is always simulated, carried over or dropped.** It's proved that the three add up to the frames' time at every boundary, that less than a step is ever carried, that time is dropped only by a frame that has run all the steps it may, and that a run takes just as many steps as its books say (`Ledger`, `run_fixed`).

**A skipped wall is flagged only when the path really crossed it.** It's proved that each flag comes with a point of that update's straight move which is strictly inside the solid, and that a solid with no flag has no such point (`Scene.update`). It's also proved that a move which starts outside the solids never ends inside one, so a flag means going in and coming out. Touching a surface isn't crossing, and cutting through a corner is.

Three smaller things are proved too.

- A swept move that starts outside the solids goes through none. That holds because the move is checked, and shortened until it's clear. That it stops right at the surface, and that the shortening ends, are only tested.
- A blend of two positions lies between them. Which two are blended, and by how much, is only tested.
- Dragging keeps the boundaries in order, and keeps the total time.

## What's only tested

- The physics itself: the jump's height, friction and when a press is read. The jump is compared with its formula, under random frames.
- That no number overflows, in the ranges that the controls allow.
- Each figure's verdicts, such as "Misses the ledge" and "Cured by blending".
- All that's drawn, and the controls. Page tests read the numbers, paths and flags back, and try interrupted drags, scrolling, playing and small screens.

## Decisions

- The brief's "friction changing with speed" is taken to mean the machine's speed.
- The engine uses whole numbers, with time in tenths of a millisecond. So the sums on the page are exact, and a 60 fps frame is 16.6 or 16.7 ms. Friction rounds speeds down, which shortens a slide by up to a centimeter.
- Pip collides as a single point, between her feet. The rest of her may overlap things.
- A dragged boundary swallows any that it passes, and no frame can be made shorter than 4 ms.
- Only whole steps are dropped, and the remainder is always carried.
- Blending goes off with fixed steps, since there's nothing to blend without them.
- Figures play only while they're on the screen. With reduced motion, they start paused. Nothing is saved.

## The code

In site/src, rules/ is the engine and its scenes, parts/ has what the figures share, figures/ has the figures, and text/ has the essay's words.

The page uses Stet's look, its icons, and extra/data_table for both tables. These parts were left:

- extra/panes and its divider resize two neighbors by pixels. Here a boundary moves in time and swallows others, and seventy dividers would be seventy tab stops.
- extra/gestures is for panning and zooming, and widgets/range_slider is for two thumbs.
- widgets/shortcuts is for commands across a page. The few keys here belong to the control that has the focus.
- extra/code_view colors source code for copying. The two listings here are a few lines of plain words.
