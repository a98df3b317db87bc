// The creature that crawls home behind the title, over and over.
import ./recipe
import ./skeleton { Skeleton }

const link = "right_arm.mouth-ribs.neck-left_arm.right_elbow-right_foot.right_shoulder"
  + "-left_forearm.left_shoulder-left_foot.crown-right_forearm.left_toe-left_shin.left_elbow"
  + "-jaw.left_ankle"

// It reaches nearly this many centimeters above the turf.
pub const headroom = 280.0

pub fn skeleton() -> Skeleton { recipe.parse(link) else panic("the mascot is sound") }
