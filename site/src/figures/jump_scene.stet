// What the figures of the jump have in common.
import ../parts/scenery { Backdrop, Curve, Solids }
import ../parts/words { Tone }
import ../rules/jump { Outcome }

// The left edge and the width of these drawings, in centimeters.
pub const left = -50
pub const width = 820

const true_curve = jump.true_curve()

pub view JumpScenery() {
  <Backdrop left={left} right={left + width}/>
  <Solids solids={jump.scene.solids}/>
  <Curve points={true_curve}/>
  <text x="170" y="-186" text-anchor="end">"the true curve"</text>
}

pub table tone_of(outcome: Outcome) -> Tone {
  :landed                          => :good
  :missed or :unfinished           => :warn
  :through_ledge or :through_floor => :bad
}
