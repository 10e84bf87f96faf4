# Same Jump, Different Frame Rate

An interactive essay for game designers, about bugs that appear only on certain machines. It's one web page with no server, written in Stet. Stet's pages are experimental, and this one has been tried only in Chromium.

    stet run --watch    # serves it at http://127.0.0.1:8080, and needs Node 22.15 or later
    stet test           # runs the tests, of which the page's need Chromium
    stet test --scripts # also reads the tour with larger fonts, in `chromium` or CHROME_PATH
    stet prove          # proves the claims
    stet release        # writes the site to site/dist

Read it from the top, and play with each figure.

1. The same jump runs at four frame rates, beside the true curve.
2. You drag a frame boundary into a stutter. The arrow keys move it too, Shift with an arrow chooses another, and Escape gives up a drag.
3. A dash skips a thin wall, or doesn't, by luck.
4. Friction changes with the speed of the machine.
5. Scrolling turns on fixed steps, swept checks and blending. The page finds out which problem each cures by running the scenes with it and without it.
6. The stutter comes back with every cure on, over an account of where its time goes.
7. The machines' states are laid side by side after the same step.
8. You play a level on all four machines with one button, and replay your run under any cures.
9. You type in your own jump and a player's machine, and are told which cures to ask for.

## Checking your own jump

In figure 9, a *case* is nine numbers and the three switches. An entry that's out of range gets a message, and there are no results until it's mended.

- **A run** is figure 1's jump with those numbers, over a floor and a ledge that don't end on the right. It lasts until an update leaves Pip standing or takes her through the floor, so she's never "Still in the air". Rounding keeps her climb within 1 mm/s of what the gravity gives.
- **A ledge that reaches the floor** is joined to it, like one that's sunk into it. She stops at its face, and only a move that ends below both falls through.
- **The tries.** There's one for each frame of the steady run, with the long frame in that frame's place. **Only this one long frame is tried:** not two in a jump, and not a shorter or a longer one. With fixed steps, every try at every rate has the same states.
- **Going through the ledge isn't landing,** even if she then ends standing on it. The chosen try's verdict says so just in that case.
- **Fixed steps** are always 20 ms here, and five at most in a frame. An engine with another step may get another answer, as the small print under every advice says.
- **The engine's cap** is from 20 to 500 ms, and 500 changes no frame. The game treats any longer frame as being just that long, whichever switches are on. That goes for steady frames too, and for the other machines. The player still waits out the whole frame, and so does the playback. The time that's cut off counts as dropped.
- **The advice** ignores the switches, but follows the cap, which isn't a cure. Cures are enough if the steady run and every try land under them, and the advice names none that can be spared.
- **A link** holds the case and the chosen try. One with any part bad or missing says so, and opens the first case. Only the cap may be missing, since older links have none, and it's then 500 ms.
- **The address** is left alone until figure 9 is changed. After that it's what "Copy link" would give, or the last good case while an entry is refused. Changes add nothing to the history, and neither scroll the page nor move the focus. Back from a link, good or bad, brings back the case that had been typed.

## Two limits

- Figure 9 tries one long frame in a jump, and never two. So "No cure is needed" doesn't promise that a jump survives a second one.
- Figures 4, 6 and 9 can clip the ends of words in a very narrow window or with a very large font.

## The rules, and what's proved

The proofs are about the engine in site/src/rules, and cover every call that returns. They stop at the views: that a figure passes on the reader's choices, and draws what it gets back, is only tested.

An *update* moves the game on once, by a frame's length or by a fixed step, and leaves a *state*. A *picture* is where a machine draws Pip from one frame boundary to the next. The *step limit* is the most steps that one frame may run. A *skip* is the engine's note that a move went through a solid, which the figures draw as a ring.

**With fixed steps, the same inputs give exactly the same state after the same number of steps.** An input is a press of Jump at a time on the game's own clock. It's proved:

- for any two sets of frames, whatever their step limits, and with blending on or off (`same_state_at_any_frame_rate`);
- that with fixed steps on in figures 5 and 8, the four machines have the very same states from first to last (`trials_with`, `Problem.trials`);
- that in figure 7 each machine has the same states as the reader's own frames, as far as both get (`same_state_on_every_machine`). Finding the frame and the state for a row of the table is only tested;
- that in figure 9 every try, at every rate and under any cap, has the very same states from first to last, however much time is dropped (`same_states_in_every_try`).

**Elapsed time is always simulated, carried over or dropped.** It's proved:

- that the three add up to the elapsed time after every frame, and that less than a step is ever carried. The step limit drops only whole steps, and only from a frame that has run all the steps it may (`Ledger`);
- that a frame runs each step that ends during it, up to the limit, and that the steps which are counted as simulated were really run. No time is lost if every frame fits within the limit (`run_fixed`);
- that figure 6's row of steps agrees with the three totals, with each frame's simulated steps before its dropped ones (`fates`), and that the totals go with the picture that's showing (`ledger_at`). The sentence about the longest frame is only tested;
- that in figure 9 the three add up to all that the player waited, with fixed steps or without. What the cap cuts off counts as dropped. Her last frame is counted in full, though its steps stop once she's down (`fly`).

**A skipped wall is flagged only when the path really crossed it.** Touching a surface isn't crossing, and cutting through a corner is. It's proved:

- that an update has a skip for a solid just when part of its straight move is inside that solid, with any cures or none (`flags_match`, `is_flagged_truly`);
- that a run which starts outside the solids never stops inside one, so a skip means going in and coming out;
- that the jump is said to go through the floor or the ledge just when it skipped one of them (`Jump.outcome`), and that a run's count of skips is zero just when it has none (`skip_count`);
- that figure 8's count of skips and its trails both stop at the update that decides the run (`ending`, `played`).

Where the rings are drawn, and how many, is only tested.

**Figure 9's advice is true of the runs that it tries.** Those are the steady run and the tries, at the typed rate and cap, with 20 ms for a fixed step. It says nothing of a second long frame, or of a step of another length. It's proved:

- that the cures it names make all those runs land, that none can be spared, and that it leaves out no other such choice. It says to retune just when fixed steps and swept checks aren't enough, alone or together (`advise`). That blending changes no count is only tested;
- that every run keeps to the cap. Without fixed steps, each update is as long as its frame or the cap, whichever is less. With them, no frame runs more steps than the cap has time for, rounded up (`fly_steadily`, `fly_try`). The player still waits out each whole frame (`fly`), and a cap of 500 ms changes no frame (`widest_cap_changes_no_frame`);
- that a run has just the cures that it's given, stops at the first update that leaves her standing or takes her through the floor (`fly`), and isn't then "Still in the air" (`never_still_in_the_air`). That such an update always comes is only tested;
- that her climb falls by what the gravity gives, to within 1 mm/s, so long as she doesn't hit her head (`climb_follows_gravity`);
- that there's a try for each frame of the steady run (`outcomes`), and that the one shown first is the first that doesn't land, or else try 1 (`first_to_show`);
- that the rate named for other machines is the lowest from which she lands at every steady rate up to 144 fps (`lowest_sure_rate`);
- that there are results just when every entry can be read, and then each number is in its field's range (`Numbers`), and that no link opens on a try that doesn't exist (`Link.read`).

**That those runs are the designer's own case is only tested,** and a slip there would give wrong advice with every proof still passing. That covers reading the entries, turning them into a jump, a cap and frames, putting the long frame in its place, and handing each run the right rate and cures. Also only tested are telling a landing from a miss, which tries are said to end on top, the advice's wording, that a link reads back as it was written, that an older one opens with a cap of 500 ms, and that the address and the history follow the case.

These are proved too.

- **In figures 1 to 8, a run has just the cures that were asked for** (`run_with`, `trials_with`), and the plain runs have none (`plain_run`, `plain_trials`). The runs of figures 6 and 7 have all three, with the step and the limit that they're given, and never go through anything (`Setup.run_on`, `Setup.run_at`).
- **A picture agrees with the game.** There's one at each frame boundary, and it shows the latest state. With blending it's between the last two, as far as the game's clock has got into the next step. The last picture of a try in figure 9 is never blended, and has her where she came down. The picture for a moment is the latest one so far (`picture_at`).
- **No update leaves Pip inside the solids,** even where two of them meet (`Scene.update`, `Scene.keeps_pip_out_of_solids`). That's proved of every run that figure 9 tries (`stays_out_of_solids`), and of the other figures' scenes, with figure 3's wall anywhere on the track. It's about updates, so a blended picture may still cut a corner.
- **A swept run that starts outside the solids goes through none.** That holds because each move is checked, and shortened until it's clear. The shortening always ends, and no move goes further than her speed takes her.
- **Nothing stops her in the open.** A move is shortened only if a solid is in its way, and then it ends on a surface (`move_toward`). An update that starts and ends in the open air takes her just as far as her speeds do, until she has fallen out of the world (`Scene.update`). That she keeps her run speed in the air is only tested. So is how far she gets along a surface, as when she runs up to a wall.
- **Figure 3's safe rate** is the lowest at which a frame, rounded up to a tenth of a millisecond, moves her no further than the wall is thick (`safe_rate`). At that rate or above, no dash goes through a wall anywhere on the track (`safe_rate_is_safe`). Below it, such a frame takes her through if it starts just short of the wall (`slower_is_luck`). That a card speaks of luck only below that rate is only tested.
- **Pip is said never to leave the floor** just when no update has her above it, in any run that goes through nothing (`Jump.outcome`). In figures 1 and 2, that's just when the first frame lasts 440 ms or more (`grounded_by_first_frame`). That figure 2 then explains it, and counts it as missing the ledge, is only tested.
- **Frames, in figures 1 to 8.** A steady rate's boundaries don't drift (`Frames.steady`). Dragging keeps the boundaries in order, keeps the total time, and makes no frame shorter than 4 ms (`dragged`, `within_reach`).

## What's only tested

- The physics itself: the jump's height, friction and when a press is read. The jump is compared with its formula, under random frames.
- That no number overflows and nothing else panics, in the ranges that the controls allow.
- The figures' other verdicts, such as "Misses the ledge", "Reaches the flag" and "Cured by blending".
- All that's drawn, and the controls. Page tests work the switches and sliders, read the numbers, paths and rings back, and try interrupted drags, scrolling, playing and windows of many shapes. test/tour.mjs reads the whole tour in windows from 260 by 440, with fonts from 16 to 24 pixels.

The engine's `require` lines, such as that a frame's length isn't negative, are checked at run time.

## Decisions

- The brief's "friction changing with speed" is taken to mean the machine's speed.
- The engine uses whole numbers, with time in tenths of a millisecond. So the sums on the page are exact, and a 60 fps frame is 16.6 or 16.7 ms. Friction rounds speeds down, which shortens a slide by up to a centimeter.
- Pip collides as a single point, between her feet. The rest of her may overlap things.
- A dragged boundary swallows any that it passes, and no frame can be made shorter than 4 ms.
- A dare is ticked off only by a drag or a key that changes the frames. The reader's choice of boundary holds only for the frames that it was made in, and in any others the handle is at the end of the longest frame.
- A machine's run of the level is over once it has reached the flag or fallen. Its trail and rings stop there, though Pip is still drawn while the others finish.
- Figure 8's flag is tall enough that its cloth clears a Pip who leaps over the finish, in both pictures.
- In a window under 580 pixels wide, figure 8's large picture shows 8 m of the level in place of 13, with 5.7 m ahead of the Pip that it follows, or all that's left. At 390 pixels she's about 27 tall.
- Figure 5 is pinned only if, at every stop, the window has room for four lines of the words and for all four panels. The page measures that. A short, wide window counts as having room, since the figure's column scrolls there, unless that column would cut off a panel's words. Without the room, each passage is followed by its own copy of the figure, which opens with that passage's cures.
- The words in figure 5's drawings are enlarged in any narrow panel, to over 10 pixels in a window that's 390 wide. The label on its bars is shortened there.
- A move that's exactly as long as the wall is thick is safe, since a Pip who ends a frame right on the wall's face is blocked there.
- The limit on steps drops only whole steps, and the remainder is always carried.
- Blending goes off with fixed steps, since there's nothing to blend without them.
- Figures play only while they're on the screen. With reduced motion, they start paused.
- Figure 5 loops after 1.2 s, before the laptop's slide is over. Its trail and its words give the whole slide, and figure 4 plays all of it.
- The arrow keys move a boundary by 10 ms, where a mouse moves it by 1 ms. That's enough to win every dare.
- Nothing but figure 9's address is saved, not even the reader's frames or their run of the level. A new run replaces the last.
- In figure 9, an entry is read by its value, so "9.80" is 9.8. So is "9,8", since some phones' number pads have no point.
- Neither the longest frame nor the cap is ever changed for the reader. So at 12 fps or less, the first case's 80 ms gets a message until it's raised.
- A try drops what each of its frames drops, even the one during which she comes down.
- What the cap cuts off counts as dropped, since the brief has all elapsed time simulated, carried over or dropped. So a try's "Drops" includes it, needn't be whole steps, and shows without fixed steps too if the cap cut anything.
- With fixed steps, the cap comes first, and the limit on steps applies to what's left. Blending goes by the game's clock, and not the player's.
- The floor and the ledge that "don't end" stop at 100 m. At the corners of the ranges, no run that's tested gets two thirds of the way there.
- Figure 9's picture fits the true curve, the ledge's corner and all of the chosen try, including any fall below the floor. Pip and the rings keep their size, so they aren't to scale. The true curve stops at the first solid that it meets.
- A link is all in the address's fragment, which begins `#case`, so no server sees it. A part that's repeated or unknown makes it bad, and so does blending without fixed steps. A copied link always has its cap, even one of 500 ms.
- An address that isn't a link keeps the case that it was opened with, so Back to the plain page brings back the first case. A refused entry isn't kept, and nor is a drag along the tries that turns out to be a finger scrolling. If a drag is the first change, the address follows once it's let go.
- Browsers limit how often an address may change. After 80 quick changes, this one may be half a second behind.

## The code

In site/src, rules/ is the engine and its scenes, parts/ has what the figures share, figures/ has the figures, and text/ has the essay's words.

The page uses Stet's look, its icons, and extra/data_table for both tables. These parts were left:

- extra/panes and its divider resize two neighbors by pixels. Here a boundary moves in time and swallows others, and seventy dividers would be seventy tab stops.
- extra/gestures is for panning and zooming, and widgets/range_slider is for two thumbs.
- widgets/shortcuts is for commands across a page. The few keys here belong to the control that has the focus.
- widgets/list_keys moves through a list's items. Figure 9's row of tries is a slider, whose up and down keys go the other way.
- widgets/toasts would put "Link copied" in a corner of the window. It's beside the button here, where the address stays if copying fails.
- router keeps its own notes in the history and takes over the scroll, for the whole page. Figure 9 only changes a fragment, and has a note of its own to keep there.
- extra/code_view colors source code for copying. The two listings here are a few lines of plain words.
