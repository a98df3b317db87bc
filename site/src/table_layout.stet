// Where the creature lies on the table's cloth, for drawing it and for finding what's pressed.
import ./room { room_of }
import ./skeleton { Skeleton }
import ./spread { Spread }

// Fitting a creature is too slow to do again in each frame.
var latest_spread: Spread? = none

// Fits the creature to the room that the words and buttons leave.
pub fn lay_out(skeleton: Skeleton) -> Spread? {
  room = try room_of(".cloth")
  if @latest_spread?.skeleton != skeleton or @latest_spread?.room != room {
    @latest_spread = Spread(skeleton, room)
  }

  @latest_spread
}
