// The essay, from top to bottom.
import ./figures/books { Books }
import ./figures/friction { Sliding }
import ./figures/own_jump { OwnJump }
import ./figures/playground { Playground }
import ./figures/rates { Rates }
import ./figures/same_state { SameState }
import ./figures/stutter { Stutter }
import ./figures/tour { Tour }
import ./figures/wall { Wall }
import ./parts/copy_link { BrowserCopier, Copier }
import ./rules/setup { Setup }
import ./text/ending
import ./text/field_guide { FieldGuide }
import ./text/problems

with Copier = BrowserCopier {}

view Page() {
  var setup = Setup {}

  <main>
    <header class="masthead">
      <h1>"Same Jump, " <em>"Different Frame Rate"</em></h1>
      <p>
        "Pip makes this jump every time at your desk. The same code and the same button press drop her through the floor on someone else’s. Here’s why, and what cures it."
      </p>
    </header>
    <Rates/>
    <problems.Flipbook/>
    <problems.OneBadFrame/>
    <Stutter/>
    <problems.ThinWalls/>
    <Wall/>
    <problems.Ice/>
    <Sliding/>
    <Tour/>
    <ending.WhereTimeGoes/>
    <Books setup={edit @setup}/>
    <ending.ExactlyTheSame/>
    <SameState setup={@setup}/>
    <ending.YourTurn/>
    <Playground/>
    <FieldGuide/>
    <ending.YourOwnJump/>
    <OwnJump/>
    <ending.Colophon/>
  </main>
}
