// One press of a ring, from a finger or a button coming down to the call that it makes.
//
// A pulled ring's arrows aren't those of its own call, so a press of one only previews that call.
// A press takes time, and the ring's mark may change meanwhile, so two things see that it goes by
// what the player saw:
//
// - `began_pulled` remembers the mark from when the press came down. Without it, a call of Show
//   me's or a move of the focus could take the mark away, and the press would make a call.
// - A finger leaves the preview as it found it, since it has gone before its tap is heard. If it
//   ended the first tap's preview, as a mouse's arrival does, the ring would be marked again by the
//   end of the second tap, and no tap could ever call it.
import ./aiming { Aimer }
import ./animation
import ./band
import ./evening
import ./scorebook
import ./signs { is_pulled }
import ./takeover { take_over }

// A pen previews as a finger does, but starts sooner if it hovers.
table Pointer  | aimer: Aimer {
  mouse        | :pointer
  hovering_pen | :finger
  finger       | :finger
}

fn pointer_of(event: PointerEvent) -> Pointer {
  if event.touch or (event.pen and event.pressure > 0.0) { return :finger }
  if event.pen { :hovering_pen } else { :mouse }
}

// Makes what's drawn inside it a ring's button.
pub view Pressable(ring: Size, children: view(), ...g) {
  var began_pulled = false

  fn arrive(pointer: Pointer) {
    match pointer {
      :mouse => move_to(ring, pointer.aimer)
      :hovering_pen => aiming.aim_at(ring, pointer.aimer)
      // It comes down as it arrives, and its preview would take the mark away before that's noted.
      :finger => return
    }
  }

  fn come_down(pointer: Pointer) {
    @began_pulled = is_pulled(aiming.preview, ring)
    if pointer != :mouse { aiming.aim_at(ring, pointer.aimer) }
  }

  // A screen reader's click may have no count, and then nothing came down before it.
  fn let_go(click: PointerEvent) {
    press(ring, began_pulled: @began_pulled and click.click_count > 0)
    @began_pulled = false
  }

  // A press doesn't take the focus, or its preview would stay after the pointer had gone.
  <g
    role="button"
    tabindex="0"
    on.pointerenter={arrive(pointer_of(event))}
    on.pointerdown={come_down(pointer_of(event))}
    on.mousedown.prevent={}
    on.pointercancel={@began_pulled = false}
    on.pointerleave={aiming.stop_aiming_at(ring, pointer_of(event).aimer)}
    on.click={let_go(event)}
    on.focus={move_to(ring, :focus)}
    on.keydown.enter.prevent={if not event.repeat { press(ring) }}
    on.keydown.space.prevent={if not event.repeat { press(ring) }}
    on.blur={aiming.stop_aiming_at(ring, :focus)}
    ...
  >
    children()
  </g>
}

// The mouse or the focus ends a press's preview by arriving at a letter.
fn move_to(ring: Size, aimer: Aimer) {
  aiming.drop_aim(:press)
  aiming.aim_at(ring, aimer)
}

// Every press ends here, whether by a ring's button, its key or Redo. `Visit.press` judges it, and
// has the claims that say how.
pub fn press(ring: Size, began_pulled: Bool = false) {
  match evening.press(ring, aiming.preview, began_pulled) {
    :called(ruling) => {
      take_over(:press)
      animation.show_call(ruling)
      band.play_call(ruling)
      if evening.stars > 0 { scorebook.award(evening.listing, evening.stars) }
    }
    :only_previewed => {
      take_over(:press)
      aiming.aim_at(ring, :press)
    }
    :refused => return
  }
}
