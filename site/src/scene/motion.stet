// What carries over from one frame to the next. It only eases the picture toward what the rules
// say, and the rules never read it.
import ./layout { Point }
import ./scene { Scene }

data Spring { position: F64 = 0.0, speed: F64 = 0.0 }

const resting_gaze = Point { x: 520.0, y: 450.0 }

pub type Motion {
  pub readonly seconds: F64 = 0.0,
  pub readonly giggle: F64 = 0.0,
  pub readonly gaze: Point = resting_gaze,
  pub readonly seconds_cheering: F64 = 0.0,
  lifts: [Spring; 5] = [Spring {}; 5],
}

pub fn Motion.new() -> Motion { Motion {} }

pub fn Motion.lift(self, tuft: Int) -> F64 { @lifts[tuft].position }

pub fn Motion.advance(edit self, scene: Scene, seconds: F64) {
  @seconds += seconds
  @seconds_cheering = if scene.is_cheering { @seconds_cheering + seconds } else { 0.0 }
  for tuft, is_up in scene.standing { @lifts[tuft].pull(lift_for(is_up), seconds) }
  ease = 1.0 - (-9.0 * seconds).exp()
  @giggle += (giggle_for(scene) - @giggle) * ease
  @gaze += (gaze_for(scene) - @gaze) * ease
}

// Goes straight to the end of every movement, for someone who has asked for less motion.
pub fn Motion.settle(edit self, scene: Scene) {
  for tuft, is_up in scene.standing { @lifts[tuft] = Spring { position: lift_for(is_up) } }
  @giggle = giggle_for(scene)
  @seconds_cheering = 0.0
}

fn lift_for(is_up: Bool) -> F64 {
  if is_up { 1.0 } else { 0.0 }
}

fn giggle_for(scene: Scene) -> F64 {
  if scene.is_cheering { return 1.0 }
  count = scene.standing.count(is_up => is_up)
  if count == 0 { 0.0 } else { min(0.25 + 0.3 * F64(count), 1.0) }
}

fn gaze_for(scene: Scene) -> Point { scene.cursor.map(layout.center_of) else resting_gaze }

// A tuft overshoots on its way up, but can't sink into the arm.
fn Spring.pull(edit self, target: F64, seconds: F64) {
  // Short steps keep a stiff spring steady on a slow screen.
  step = seconds / 8.0
  for _ in 0..8 {
    @speed += (420.0 * (target - @position) - 19.0 * @speed) * step
    @position = max(@position + @speed * step, 0.0)
  }
}
