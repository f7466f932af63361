// The keys and fingers that lean the drummer.
import icons { Icon }
import ./rules/cage { Push }

type Grip = key(code: Text) | pointer(id: Int)

// If several are down, the latest wins, and letting it go hands back to the one before.
var held: List<(Grip, Push)> = []

pub live push = @held.last().map(it => it.1) else :upright

fn hold(grip: Grip, way: Push) {
  if not @held.any(it => it.0 == grip) { @held.push((grip, way)) }
}

fn release(grip: Grip) { @held.retain(it => it.0 != grip) }

pub fn release_all() { @held.clear() }

table push_for(code: Str) -> Push? {
  "ArrowLeft" or "KeyA"  => :back
  "ArrowRight" or "KeyD" => :forward
  else                   => none
}

pub fn key_down(event: KeyEvent) {
  // These are the browser's shortcuts, and the key's release may never be reported.
  if event.ctrl or event.alt or event.meta { return }
  way = push_for(event.code) else return
  event.prevent_default()
  hold(:key(event.code), way)
}

pub fn key_up(event: KeyEvent) { release(:key(event.code)) }

pub view LeanPads() {
  // Earlier pads may have gone while they were held, and so never heard that they were let go.
  task forget_old_pointers { @held.retain(it => it.0 is :key(_)) }

  <Pad way={:back} label="Lean back"><Icon name={icons.arrow_big_left}/></Pad>
  <Pad way={:forward} label="Lean forward"><Icon name={icons.arrow_big_right}/></Pad>
}

// The empty handler for moves makes the pad follow a pointer that slides off it.
view Pad(way: Push, label: Str, children: view()) {
  <button
    class="plain pad {way.name}"
    tabindex="-1"
    aria-pressed={@push == way}
    on.pointerdown={if event.button == 0 { hold(:pointer(event.id), way) }}
    on.pointermove={}
    on.pointerup={release(:pointer(event.id))}
    on.pointercancel={release(:pointer(event.id))}
    on.contextmenu={event.prevent_default()}
  >
    children()
    {label}
  </button>
}
