// Sending a creature back moves other buttons under the finger, where a second tap isn't meant.

const pause_ms = 1000.0

// A finger never comes down in quite the same place, so this many pixels away is the same spot.
const finger_width = 44.0

type Tap { x: F64, y: F64, ms: F64 }

var send_backs: List<Tap> = []

// Gives none for a mouse or a key. Not every phone says that a click came from a finger.
fn tap_of(click: PointerEvent) -> Tap? {
  is_on_phone = click.click_count > 0 and Window.matches_media("(pointer: coarse)")
  if not (click.touch or click.pen or is_on_phone) { return none }
  Tap { x: click.client_x, y: click.client_y, ms: click.time_stamp }
}

fn recent_send_backs(tap: Tap) -> List<Tap> { @send_backs.filter(it => tap.ms - it.ms <= pause_ms) }

pub fn note_send_back(click: PointerEvent) {
  tap = tap_of(click) else return
  @send_backs = recent_send_backs(tap) + [tap]
}

// Whether a creature was sent back from this very spot in the last second.
pub fn is_stray(click: PointerEvent) -> Bool {
  tap = tap_of(click) else return false
  recent_send_backs(tap).any(it => (tap.x - it.x).hypot(tap.y - it.y) <= finger_width)
}
