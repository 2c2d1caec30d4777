// The parts of the window where a tap isn't meant for the square, though the canvas hears it.
import browser
import page { Rect }

const double_click_ms = 500.0

// The time is the event's own, since beginning a game can keep the page busy.
data Click { button: Rect, time: F64 }

var closing_clicks: List<Click> = []

pub fn is_shielded(event: PointerEvent) -> Bool {
  document.query_selector_all("main > header .panel").any(panel => is_in(box_of(panel), event))
    or @closing_clicks.any(click => click.is_recent(event) and is_in(click.button, event))
}

// A button that closes its dialog. The second half of a double click would land on the square, so
// its place is shielded for a moment.
pub view ClosingButton(on.click, children: view(), ...button) {
  <button
    on.click={
      remember(event)
      on.click()
    }
    ...
  >
    children()
  </button>
}

fn remember(event: PointerEvent) {
  (x, y) = (event.client_x - event.x, event.client_y - event.y)
  button = Rect { x, y, width: event.width, height: event.height }
  @closing_clicks.retain(click => click.is_recent(event))
  @closing_clicks.push(Click { button, time: event.time_stamp })
}

fn Click.is_recent(self, now: PointerEvent) -> Bool { now.time_stamp - @time < double_click_ms }

fn box_of(element: Element) -> Rect {
  box = element.get_bounding_client_rect()
  Rect { x: box.x, y: box.y, width: box.width, height: box.height }
}

fn is_in(box: Rect, event: PointerEvent) -> Bool {
  box.x <= event.client_x <= box.x + box.width and box.y <= event.client_y <= box.y + box.height
}
