// The screen on which the player builds a wheel.
import browser
import icons { Icon }
import widgets/menus
import ./frames
import ./game
import ./my_wheel
import ./picture/paint { Pen, color_of }
import ./picture/rig
import ./ride
import ./rules/ready_made { ReadyMade }
import ./rules/rotation { Slot, is_big, slot_count }
import ./rules/sounds { Drum }
import ./workbench

// The style sheet shrinks the picture to fit.
const picture_side = 800

pub fn leave() {
  workbench.stop()
  my_wheel.forget_changes()
  game.close_workshop()
}

fn put(slot: Slot, drum: Drum) {
  my_wheel.put(slot, drum)
  workbench.sound_once(drum)
}

fn draw(pen: Pen) {
  rig.draw_numbered(pen, workbench.pose, ride.course.hue, F64(picture_side))
}

fn animate(canvas: HTMLCanvasElement) {
  await frames.animate(
    canvas,
    draw,
    workbench.pass_time,
    () => workbench.is_listening,
    workbench.stop,
  )
}

pub view Workshop() {
  <section class="workshop" aria-label="Workshop">
    <h2>"Build your wheel"</h2>
    <div class="bench">
      <canvas
        width={picture_side}
        height={picture_side}
        role="img"
        aria-label="Your wheel, with its sixteen places numbered"
        on.mount={await animate(element)}
      ></canvas>
      <div class="buttons">
        <button
          aria-pressed={workbench.is_listening}
          on.click={if workbench.is_listening { workbench.stop() } else { workbench.listen() }}
        >
          <Icon name={if workbench.is_listening { icons.circle_stop } else { icons.play }}/>"Listen"
        </button>
        <button
          aria-pressed={workbench.is_reversed}
          disabled={not workbench.is_listening}
          on.click={workbench.turn_round()}
        >
          <Icon name={icons.rotate_ccw}/>"Reverse"
        </button>
      </div>
    </div>
    <div class="tools">
      // The usual notice of a failed save would cover Undo and Done in a small window.
      if my_wheel.is_unsaved {
        <p role="alert">"This wheel can't be saved, so it lasts until a reload."</p>
      } else {
        <p>"Choose a place to change its drum. Each row is a beat."</p>
      }
      <div class="places" role="group" aria-label="Places">
        for slot in 0..slot_count { <Place slot={slot}/> }
      </div>
      <div class="buttons" role="group" aria-label="Ready-made wheels">
        for ready_made in ReadyMade.all {
          <button
            aria-pressed={my_wheel.rim == ready_made.rim()}
            on.click={my_wheel.change_to(ready_made.rim())}
          >
            {ready_made.title}
          </button>
        }
      </div>
      <div class="buttons">
        <button disabled={not my_wheel.can_undo} on.click={my_wheel.undo_change()}>
          <Icon name={icons.undo_2}/>"Undo"
        </button>
        <button class="primary" on.click={leave()}>"Done"</button>
      </div>
    </div>
  </section>
}

// This isn't a Select, which would take the M that mutes for the start of a name.
view Place(slot: Slot) {
  live held = my_wheel.rim.drum_in(slot)

  <menus.Menu
    class="plain place"
    class.big={is_big(slot)}
    id="place-{slot + 1}"
    aria-label="Place {slot + 1}: {@held?.label else "Empty"}"
    popup_label="Drum for place {slot + 1}"
    autofocus={slot == 0}
  >
    view label() {
      <small aria-hidden="true">{slot + 1}</small>
      <DrumName drum={@held}/>
    }
    <div class="drums" role="group">
      for drum in Drum.all {
        <menus.RadioItem checked={@held == some(drum)} on.click={put(slot, drum)}>
          <DrumName drum={drum}/>
        </menus.RadioItem>
      }
      if not is_big(slot) {
        <menus.RadioItem checked={@held is none} on.click={my_wheel.put(slot, none)}>
          <DrumName drum={none}/>
        </menus.RadioItem>
      }
    </div>
  </menus.Menu>
}

view DrumName(drum: Drum?) {
  if drum is some(kind) {
    <span class="swatch" style.background-color={color_of(kind)}></span>
    <span class="name">{kind.label}</span>
  } else {
    <span class="swatch bare"></span>
    <span class="name bare">"Empty"</span>
  }
}
