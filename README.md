# Same Jump, Different Frame Rate

This is an interactive essay that shows game designers why a jump that works at their desk can fail on a player's machine. Its character, Pip, misses ledges, skips walls and slides too far, until three cures are turned on: fixed steps, swept checks and blending. Figures 1 to 4 show the problems, figures 5 to 8 show the cures, and figure 9 checks a jump from your own game.

## Running it

The essay is one web page with no server, written in Stet. Stet's pages are experimental, and this one has been tried only in Chromium.

    stet run --watch    # serves it at http://127.0.0.1:8080, and needs Node 22.15 or later
    stet test           # runs the tests, of which the page's need Chromium
    stet test --scripts # also reads the tour with larger fonts, in `chromium` or CHROME_PATH
    stet prove          # proves the claims
    stet release        # writes the site to site/dist

## Checking a jump

Say that a player at 30 fps sometimes falls through a ledge, and that their longest frame took 120 ms. Scroll to figure 9, at the end of the page, and type these numbers.

| Field | Number |
|-|-|
| Run speed | 5 |
| Jump speed | 6.3 |
| Gravity | 9.8 |
| Distance to the ledge | 450 |
| Height of its top | 150 |
| Thickness of ledge and floor | 20 |
| Player's frame rate | 30 |
| Longest frame | 120 |
| Engine's cap on a frame | 500 |

At a steady 30 fps, the page says that Pip "Lands on the ledge". Nobody knows when the long frame came, so the page tries it in the place of each frame in turn, and she "Lands in 26 of 28 tries". The picture shows the first that fails, "Try 27 of 28", which "Goes through the ledge". The advice is "Ask for fixed steps or swept checks".

Turn on "Swept checks", and she "Lands in 28 of 28 tries". Then press "Copy link" to send the case to your engine team.

The page has two limits.

- Figure 9 tries one long frame in a jump, and never two. So "No cure is needed" doesn't promise that a jump survives a second one.
- Figures 4, 6 and 9 can clip the ends of words in a very narrow window or with a very large font.

## What's proved

The proofs are about the engine in site/src/rules, and cover every call that returns. An *update* moves the game on once, by a frame's length or by a fixed step.

- **Fixed steps make machines agree.** With the same step and the same checks, the same presses give exactly the same state after the same number of steps, whatever the frames are (`same_state_at_any_frame_rate`, `same_states_in_every_try`).
- **No time goes missing.** All elapsed time is simulated, carried over or dropped (`Ledger`, `fly`).
- **A skipped wall was really crossed.** An update flags a solid just when part of its straight move is inside it (`Scene.update`).
- **No update leaves Pip inside the solids** of the page's scenes, and with swept checks she goes through none (`Scene.keeps_pip_out_of_solids`, `is_flagged_truly`). A blended picture may still cut a corner.
- **A run has just the cures that it's given** (`run_with`, `fly`).
- **Figure 9's advice is true of the runs that it tries,** which are the steady run and every try. The cures that it names make them all land, and none can be spared. It says to retune just when fixed steps and swept checks aren't enough, alone or together (`advise`).

Smaller claims, such as those on figure 3's safe rate, stand beside the code that they're about.

## What's only tested

- It's only tested that figure 9's runs are the case that you typed, that a landing is told from a miss, and that blending changes no verdict. A slip there would give wrong advice with every proof still passing.
- The shape of a jump, friction, when a press is read and that she always comes down are only tested. The jump is compared with its formula under random frames.
- Everything on the screen is only tested. That includes the controls, the drawings and their rings, verdicts such as "Reaches the flag" and "Cured by blending", the layout, and the links and the history.
- It's only tested that nothing overflows or panics in the ranges that the controls allow. The engine's plain `require` lines are checked as it runs.

## The rules

### The engine

- The engine uses whole numbers, with time in tenths of a millisecond. So the page's sums are exact, and a 60 fps frame is 16.6 or 16.7 ms. Rounding keeps Pip's climb within 1 mm/s of what gravity gives, and shortens a slide by up to a centimeter.
- Pip collides as a single point, between her feet, so the rest of her may overlap things. Touching a surface isn't crossing it, but cutting a corner is. A ring marks each solid that a move went through. A move is shortened only if a solid is in its way, and then it ends on a surface.
- With fixed steps, a frame runs each step that ends during it, up to a limit. The limit drops only whole steps, and the remainder is always carried over.
- A machine draws its latest state at each frame boundary. Blending draws her between the last two states, as far as the game's clock has got into the next step. It goes off with fixed steps, since there's nothing to blend without them.

### Figures 1 to 8

- Figures play only while they're on the screen, and with reduced motion they start paused. The reader's frames and their run of the level aren't saved.
- In figures 2 and 6, a dragged boundary swallows any that it passes, and no frame can be made shorter than 4 ms. A mouse moves it by 1 ms and the arrow keys by 10. Shift with an arrow chooses another boundary, and Escape gives up a drag. That choice holds only for the frames that it was made in, and in any others the handle is at the end of the longest frame.
- In figure 2, a dare is ticked off only by a drag or a key that changes the frames. The verdict is "Never leaves the floor" just when the first frame lasts 440 ms or more. The figure then explains why, and counts it as missing the ledge.
- Figure 3's safe rate is the lowest at which no frame moves her further than the wall is thick. A move that's exactly that long is safe, and below that rate the wall holds only by luck.
- Figure 4 takes the brief's "friction changing with speed" to mean the machine's speed.
- Figure 5 finds which problem a cure is for by running the scenes with it and without it. It loops after 1.2 s, but its trails and words give the whole of each slide. In a narrow panel its drawings' words are enlarged, to over 10 pixels in a window that's 390 wide, and the label on its bars is shortened.
- Figure 5 is pinned beside or above the tour's words only if, at every stop, the window has room for four lines of them and all four panels. A short, wide window counts, since the figure's column scrolls, unless that column would cut off a panel's words. Without the room, each passage is followed by its own copy of the figure, which opens with that passage's cures.
- Figures 6 and 7 have all three cures on, and share the reader's frames, step and limit.
- In figure 8, a machine's run is over once it has reached the flag or fallen. Its trail and rings stop there, though Pip is drawn until the others finish. A new run replaces the last.
- Figure 8's flag clears a Pip who leaps over the finish. In a window under 580 pixels wide, the large picture shows 8 m of the level in place of 13, with 5.7 m ahead of her or all that's left.

### Figure 9

- **A case** is the nine numbers and the three switches. An entry is read by its value, so "9.80" and "9,8" are both 9.8. One that's out of range gets a message, and there are no results until it's mended. No entry is changed for the reader, so at 12 fps or less they have to raise the first case's 80 ms themselves.
- **A run** is figure 1's jump with those numbers. It lasts until an update leaves Pip standing or takes her through the floor, so she's never "Still in the air". The floor and the ledge go on for 100 m, and no tested run gets two thirds of the way. A ledge that reaches the floor is joined to it, so she stops at its face, and only a move that ends below both falls through.
- **There's a try** for each frame of the steady run, with the long frame in that frame's place. The first that doesn't land is shown first, or else try 1.
- **Going through the ledge isn't landing,** even if she ends standing on it. The try's verdict says so just in that case.
- **Fixed steps** are 20 ms here, and a frame runs five at most. Another step may get another answer, as the small print says.
- **The cap** is from 20 to 500 ms, and 500 changes no frame. The game treats any longer frame as being just that long, at every rate and under any switches, before the limit on steps applies. The player and the playback still wait out the whole frame.
- **"Drops"** adds up what the cap and the limit drop from every frame, including the one in which she comes down. It shows with fixed steps, or if the cap cut anything.
- **The advice** follows the cap, which isn't a cure, and ignores the switches. Cures are enough if the steady run and every try land under them. The rate named for other machines is the lowest from which she lands at every steady rate up to 144 fps.
- **The picture** fits the true curve, the ledge's corner and all of the try. Pip and the rings keep their size, so they aren't to scale. The true curve stops at the first solid that it meets, and the last picture is never blended.
- **A link** holds the case and the chosen try in a fragment that begins `#case`, so no server sees it. It's bad if any part is wrong, missing, repeated or unknown, or if it has blending without fixed steps. A bad link says so, and opens the first case. Only the cap may be missing, since older links have none, and it's then 500 ms.
- **The address** is left alone until the figure is changed, and is then what "Copy link" would give, or the last good case while an entry is refused. A first drag along the tries counts once it's let go, and a finger that turns out to be scrolling doesn't count. After 80 quick changes the address may be half a second behind, since browsers limit them.
- **The history** gains nothing from a change, which neither scrolls the page nor moves the focus. Back from a link, good or bad, brings back the case that had been typed. An address that isn't a link keeps the case that it was opened with.

## The code

In site/src, rules/ has the engine and its scenes, figures/ has the figures and the tour that scrolls past figure 5, parts/ has their controls and scenery, and text/ has the essay's words. A file's tests are beside it, so those of links and the address are in parts/case_address.tests. The project's test/tour.mjs reads the tour in windows of many shapes and fonts.

A spec function or a test's model may look like a copy of the code that it checks, and so do the two pairs of game loops. Don't merge them, since one slip would then change both.

The page uses Stet's look, its icons, and extra/data_table for both tables. It leaves these parts:

- extra/panes and its divider resize two neighbors by pixels. Here a boundary moves in time and swallows others, and seventy dividers would be seventy tab stops.
- extra/gestures is for panning and zooming, and widgets/range_slider is for two thumbs.
- widgets/shortcuts is for commands across a page. The few keys here belong to the control that has the focus.
- widgets/list_keys moves through a list's items. Figure 9's row of tries is a slider, whose up and down keys go the other way.
- widgets/toasts would put "Link copied" in a corner of the window. It's beside the button here, where the address stays if copying fails.
- router keeps its own notes in the history and takes over the scroll, for the whole page. Figure 9 only changes a fragment, and has a note of its own to keep there.
- extra/code_view colors source code for copying. The two listings here are a few lines of plain words.
