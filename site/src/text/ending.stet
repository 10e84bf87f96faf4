// The words of the essay's last part, which puts the cures to the test.

const fixed_update = """
  every frame:
    carried += frame_length
    while carried ≥ step, up to the limit:
      update(step)
      carried -= step
    drop any whole steps that are left
    draw, blended by carried / step
  """

pub view WhereTimeGoes() {
  <section class="prose">
    <h2>"Where the time goes"</h2>
    <p>
      "Frames don’t divide neatly into steps, so the engine keeps books. Whatever is too short to make a step is carried over to the next frame."
    </p>
    <pre>{fixed_update}</pre>
    <p>
      "The limit matters. Steps take time to run, so a machine that always tried to catch up would make its next frame longer still, and spiral. Past the limit, time is dropped: the game falls behind the clock, but it’s the same game. Every moment is simulated, carried over or dropped, and nothing else."
    </p>
    <p>
      "Stretch the frames as cruelly as you like. You can make Pip late, but you can’t move a single dot. Only changing the step does that."
    </p>
  </section>
}

pub view ExactlyTheSame() {
  <section class="prose">
    <h2>"Not close. Identical."</h2>
    <p>
      "Machines still reach a step in different frames, and at different times by the clock. But give them the same inputs, count the same number of steps, and they agree to the last digit. That’s what makes a replay work, and what lets you see a player’s bug at your own desk."
    </p>
  </section>
}

pub view YourTurn() {
  <section class="prose">
    <h2>"Your turn"</h2>
    <p>
      "Pip runs by herself, and all four machines share your one button. Try to get every one of them to the flag with no cures on. Your presses are recorded, so afterward you can flip the switches, and watch the very same run turn out differently."
    </p>
  </section>
}

pub view YourOwnJump() {
  <section class="prose">
    <h2>"Now try your own jump"</h2>
    <p>
      "Type in a jump from your game, and the two numbers that the player gave you. Nobody knows when their long frame came, so the figure tries it in the place of each frame in turn. Then it tells you what to ask the engine team for. A cap is the most that an engine lets one frame count for, however long it really took: leave it at 500 if your engine has none."
    </p>
  </section>
}

pub view Colophon() {
  <footer class="prose colophon">
    <p>
      "No path in these figures is drawn by hand. Each figure runs the same small engine, in whole numbers, on pretend machines whose frames have nothing to do with your own screen’s. Unless you type in another, gravity is 20 m/s², since real gravity feels floaty. A real engine has floating point to worry about too, if its runs must match across different processors."
    </p>
  </footer>
}
