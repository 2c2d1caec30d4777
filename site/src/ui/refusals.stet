// Tells the viewer why no cake fell.
import widgets/toasts
import ../sim/world { Refusal }

const message_time = 2s

// The reason that was last given, until a new game or a drop that's taken back makes it stale.
var latest: Refusal? = none

table message(reason: Refusal) -> Str {
  :empty_plate => "Your plate is empty."
  :full_square => "The square is full. Let the ants clear some of it."
  :ring        => "That would land inside a nest's ring."
}

// A reason isn't given again while it's still showing.
pub fn tell(reason: Refusal) {
  if @latest != reason or not show.running { show(reason) }
}

action show(reason: Refusal) {
  restart if running

  @latest = reason
  toasts.show(message(reason), duration: message_time)
  await sleep(message_time)
}

pub fn forget() { @latest = none }

// A toast can't be taken back, so the style sheet hides those that are out of date.
pub view Message() {
  <toasts.ToastList class.forgotten={@latest is none}/>
}
