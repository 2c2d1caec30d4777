// What the viewer asks of the world. Each order waits here until the next frame.
import shading { Vec2 }
import ../sim/parasol
import ../sim/world { Order, Serving }
import ./readings

pub var serving = Serving.morsel
pub var has_moved_parasol = false

// Where the parasol will be once the waiting orders have been obeyed.
pub var parasol_at = parasol.opening_place

var waiting: List<Order> = []

pub fn choose(chosen: Serving) { @serving = chosen }

pub fn drop_at(place: Vec2) { drop_cake(:serve(@serving, place)) }

pub fn drop_in_shade() { drop_cake(:serve_in_shade(@serving)) }

fn drop_cake(order: Order) {
  readings.notice_try()
  @waiting.push(order)
}

pub fn take_back() { @waiting.push(:take_back) }

pub fn send_cake() { @waiting.push(:send_cake) }

pub fn move_parasol(to: Vec2) {
  (@parasol_at, @has_moved_parasol) = (to, true)
  @waiting.push(:move_parasol(to))
}

// `way` is one step along the square's x or y.
pub fn nudge_parasol(way: Vec2) { move_parasol(@parasol_at + way * 4) }

pub fn start_over() {
  (@serving, @has_moved_parasol) = (:morsel, false)
  (@waiting, @parasol_at) = ([], parasol.opening_place)
}

// ## For the loop

pub fn take_waiting() -> List<Order> { replace(edit @waiting, []) }

// The world keeps the parasol over the square, so it may not be where it was sent.
pub fn see_parasol(at: Vec2) { @parasol_at = at }
