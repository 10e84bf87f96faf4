// The words of the essay's first half, which shows the problems.

const plain_update = """
  every frame:
    climb    -= gravity × frame_length
    position += velocity × frame_length
    if inside something: back out
  """

pub view Flipbook() {
  <section class="prose">
    <h2>"A game is a flipbook"</h2>
    <p>
      "The dashed line is the jump that physics promises. No machine draws it. A game only knows where Pip is once a frame, and it gets from one frame to the next in a straight line:"
    </p>
    <pre>{plain_update}</pre>
    <p>
      "This looks safe, since everything is multiplied by the length of the frame. But it charges a whole frame’s gravity up front, and then moves Pip as if she’d been that slow all along. Every frame leaves her a little low, and longer frames leave her lower. The ledge was placed at 60 frames a second, so it’s the handheld that finds out."
    </p>
  </section>
}

pub view OneBadFrame() {
  <section class="prose">
    <h2>"One bad frame is enough"</h2>
    <p>
      "Fast machines aren’t safe either. A shader compiles or a save file is written, and one frame takes as long as ten. The height that a frame loses grows with the "
      <em>"square"</em>
      " of its length, so that one frame costs as much as a hundred ordinary ones, while the frame counter hardly moves."
    </p>
    <p>
      "Here’s the designer’s own machine, with its frames laid out under the jump. Stretch one."
    </p>
  </section>
}

pub view ThinWalls() {
  <section class="prose">
    <h2>"The wall was never asked"</h2>
    <p>
      "Losing height explains the ledge, but not the floor. That’s a second bug. The game tracks one point, between Pip’s feet, and asks only whether that point "
      <em>"ends"</em>
      " a frame inside something. If one dot falls before a wall and the next falls after it, the answer is no both times."
    </p>
    <p>
      "Programmers call this tunneling. Once a frame’s move is longer than the wall is thick, it comes down to where the dots happen to land. Slide the wall a little, and the bug moves to a different machine."
    </p>
  </section>
}

pub view Ice() {
  <section class="prose">
    <h2>"Ice on one machine, glue on another"</h2>
    <p>
      "The third bug is in a line that nearly every game has had: "
      <code>"speed *= 0.85"</code>
      ". It feels just right at the desk where it was tuned. But it runs once a frame, so a machine with a quarter of the frames brakes a quarter as often, and slides four times as far."
    </p>
    <p>
      "The usual patch is to scale the friction by the length of the frame. Try it. It gets closer, but now it’s the slow machine that stops short, and with enough friction it never moves at all."
    </p>
    <p>
      "A better patch raises the factor to a power of the frame’s length: "
      <code>"speed *= pow(0.85, 60 × frame_length)"</code>
      ". That fixes the speed, which is then the same on every machine at the same moment. The distance still differs, since each frame moves her as if she’d been that slow all along."
    </p>
  </section>
}
