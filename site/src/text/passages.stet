// The words of the essay's middle, with a passage for each stop of the tour.

pub type Stop = start | fixed_steps | leftovers | sweeping | blending

pub view Passage(stop: Stop) {
  match stop {
    :start => {
      <h2>"Three cures"</h2>
      <p>
        "Here are all three bugs at once, on the same four machines. The last panel watches something that isn’t broken yet."
      </p>
      <p>"There’s no one fix. Keep scrolling, and see what each cure does and doesn’t change."</p>
    }
    :fixed_steps => {
      <h3>"1. Fixed steps"</h3>
      <p>
        "Stop telling the game how long the frame was. Move it on in steps of exactly 20 ms, and let each frame run as many as fit: three or four on the laptop, and often none on the gaming PC."
      </p>
      <p>
        "The four jumps become one jump, and the four slides one slide. It still isn’t the true curve, but it’s wrong in the same way everywhere, so you only tune it once."
      </p>
    }
    :leftovers => {
      <h3>"The same isn’t the same as right"</h3>
      <p>
        "Look at the wall. A step of this dash is 36 cm, so now "
        <em>"every"</em>
        " machine goes through. That’s progress of a kind: you’d see it at your own desk."
      </p>
      <p>
        "And there’s a new problem. Fifty steps don’t fill sixty frames, so every sixth frame shows Pip standing still. Players call it judder."
      </p>
    }
    :sweeping => {
      <h3>"2. Swept checks"</h3>
      <p>
        "Ask about the whole line from one dot to the next, and stop at the first thing it meets. No wall is too thin for that, and no dash too fast."
      </p>
      <p>
        "It cures nothing else. Switch fixed steps off, and the wall still holds while the jumps come apart again."
      </p>
    }
    :blending => {
      <h3>"3. Blending"</h3>
      <p>
        "Most frames end partway through a step. So draw Pip partway between her last two positions, by just that much. The bars even out."
      </p>
      <p>
        "Only the picture changes, and never the game. The price is that the picture is always one step, or 20 ms, behind."
      </p>
    }
  }
}
