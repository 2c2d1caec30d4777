// The parts of the window where a tap isn't meant for the square, though the canvas hears it.
import browser
import page { Rect }

pub fn is_shielded(event: PointerEvent) -> Bool {
  document.query_selector_all("main > header .panel").any(panel => is_in(box_of(panel), event))
}

fn box_of(element: Element) -> Rect {
  box = element.get_bounding_client_rect()
  Rect { x: box.x, y: box.y, width: box.width, height: box.height }
}

fn is_in(box: Rect, event: PointerEvent) -> Bool {
  box.x <= event.client_x <= box.x + box.width and box.y <= event.client_y <= box.y + box.height
}
