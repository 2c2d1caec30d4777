// The room that the panels take from the window, which the camera fits the whole square inside.
import page { Rect }

// The pixels that are left between the whole square and the panels around it.
const gap = 8.0

// In pixels, from the window's edges.
pub data Margins { above: F32, below: F32, left: F32 }

pub fn measure(window_height: F32) -> Margins {
  header = page.rect("main > header") else panic("the page has no header")
  toolbar = page.rect(".toolbar") else panic("the page has no toolbar")
  around(header, toolbar, window_height)
}

fn around(header: Rect, toolbar: Rect, window_height: F32) -> Margins {
  below = window_height - F32(toolbar.y - gap)
  if is_sideways(header, toolbar) {
    Margins { above: 0, below, left: F32(header.x + header.width + gap) }
  } else {
    Margins { above: F32(header.y + header.height + gap), below, left: 0 }
  }
}

// On a phone that's held sideways, the style sheet puts the header down the left side. This goes by
// where the panels are, so that only the style sheet has to know which windows those are.
fn is_sideways(header: Rect, toolbar: Rect) -> Bool { header.x + header.width <= toolbar.x }
