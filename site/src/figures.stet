// The guests' pictures. Each is about 60 wide and 90 tall, and is drawn round its middle.
import ./guests { Couple, Dancer }

pub view Figure(dancer: Dancer, is_happy: Bool = false) {
  match dancer {
    :clumsy => <Barnaby/>
    :lead(couple) => <Lead couple={couple} is_happy={is_happy}/>
    :follow(couple) => <Follow couple={couple} is_happy={is_happy}/>
    :villager(number) => <Villager number={number}/>
  }
}

view Lead(couple: Couple, is_happy: Bool) {
  <g class="figure couple-{couple.name} complexion-{Int(couple) % 4}">
    <path class="trousers" d="M-13 16h26v15h5v6H3V25h-6v12h-15v-6h5z"/>
    <Arms is_raised={is_happy}/>
    <path class="clothes" d="M-12-13h24q7 2 7 10l2 25h-42l2-25q0-8 7-10z"/>
    <g transform="translate(0 6)"><Emblem couple={couple}/></g>
    <Face is_happy={is_happy}/>
    <path class="hair" d="M-15-26q-2-12 6-13h18q8 1 6 13q-3-6-6-7h-18q-3 1-6 7z"/>
    <path class="clothes" d="M-21-35q0-4 9-4l2-11h20l2 11q9 0 9 4z"/>
  </g>
}

view Follow(couple: Couple, is_happy: Bool) {
  <g class="figure couple-{couple.name} complexion-{(Int(couple) * 3 + 1) % 4}">
    <path class="trousers" d="M-11 28h8v9h-12q0-4 4-5zM11 28h-8v9h12q0-4-4-5z"/>
    <path class="hair" d="M-18-28a18 18 0 0 1 36 0q0 9 4 15q-8 6-22 3q-14 3-22-3q4-6 4-15z"/>
    <Arms is_raised={is_happy}/>
    <path class="clothes" d="M-9-13h18q5 2 5 10q11 12 13 30q-27 9-54 0q2-18 13-30q0-8 5-10z"/>
    <g transform="translate(0 11)"><Emblem couple={couple}/></g>
    <Face is_happy={is_happy}/>
    <path class="hair" d="M-16-27a16 16 0 0 1 32 0q-11-2-16-9q-5 7-16 9z"/>
    <path class="clothes" d="M10-42l-9-7v13zl11-4-3 13z"/>
  </g>
}

// Villagers are smaller and paler, so that the eye can skip them.
view Villager(number: Int) {
  <g class="figure villager complexion-{number % 4}" transform="translate(0 7) scale(0.74)">
    <path class="trousers" d="M-12 22h9v15h-13q0-4 4-5zM12 22h-9v15h13q0-4-4-5z"/>
    <Arms is_raised={false}/>
    <path class="clothes" d="M-10-13h20q6 2 7 10l4 29q-21 5-42 0l4-29q1-8 7-10z"/>
    <circle class="skin" cy="-26" r="15"/>
    <path class="line" d="M-8-24q3 2 5 0M8-24q-3 2-5 0M-2-18h4"/>
    match number % 3 {
      0 => <path class="clothes" d="M-16-30q0-13 16-13t15 10l7 3z"/>
      1 => <path class="clothes" d="M-17-20a17.5 19 0 1 1 34 0q-3-13-17-13t-17 13z"/>
      else => <path
        class="hair"
        d="M-15-27a15 15 0 0 1 9-13a6 6 0 1 1 12 0a15 15 0 0 1 9 13q-15-10-30 0z"
      />
    }
  </g>
}

// The clumsy guest, whose boots both point left.
view Barnaby() {
  <g class="figure barnaby complexion-0">
    <path class="trousers" d="M-13 14h28v13h-28z"/>
    <path class="boots" d="M-13 21h11v17h-29q-4-1-3-7t9-5l12 2z"/>
    <path class="boots" d="M11 22h11v18H-5q-4-1-3-7t9-5l10 2z"/>
    <path class="sleeves" d="M-14-6l-13 9M14-6l14-13"/>
    <circle class="skin" cx="-29" cy="5" r="4.5"/>
    <circle class="skin" cx="30" cy="-21" r="4.5"/>
    <path class="clothes" d="M-12-13h24q12 12 9 31l-7-2-6 4-8-4-7 4-7-4-7 2q-3-19 9-31z"/>
    <path class="stripes" d="M-16-3h32M-18 7h36"/>
    <g transform="rotate(-9 0 -14)">
      <path class="mop" d="M-13-20l-10-2 6-5-7-6 10-2h28l10 2-7 6 6 5-10 2z"/>
      <circle class="skin" cy="-26" r="15"/>
      <circle class="eye-white" cx="-6" cy="-28" r="4.5"/>
      <circle class="eye-white" cx="6" cy="-28" r="5.5"/>
      <path class="eyes" d="M-7-28v.1M4-28v.1"/>
      <circle class="nose" cy="-22" r="3.5"/>
      <path class="line" d="M-6-16q3-2 6 0t6-1"/>
      <path class="trousers" d="M-21-35q0-4 9-4l-4-17 15 3 15-5-2 19q9-2 9 2z"/>
      <path class="clothes" d="M-12-39l-1-6h26l-1 6z"/>
    </g>
  </g>
}

// A badge that stands for a guest, about 44 wide and 52 tall. A face would be too small on a phone,
// so it has their color and emblem, and wears their hat or bow.
pub view Token(dancer: Dancer) {
  match dancer {
    :clumsy => <g class="token barnaby">
      <circle class="backing" cy="4" r="20"/>
      <path class="stripes" d="M-15 0h30M-13 11h26"/>
      <path class="trousers" d="M-21-9q0-4 9-4l-4-13 15 3 15-4-2 14q9-1 9 4z"/>
    </g>
    :lead(couple) => <g class="token couple-{couple.name}">
      <circle class="backing" cy="4" r="20"/>
      <g transform="translate(0 7) scale(1.25)"><Emblem couple={couple}/></g>
      <path class="clothes" d="M-22-10q0-5 10-5l2-11h20l2 11q10 0 10 5z"/>
    </g>
    :follow(couple) => <g class="token couple-{couple.name}">
      <circle class="backing" cy="4" r="20"/>
      <g transform="translate(0 6) scale(1.25)"><Emblem couple={couple}/></g>
      <path class="clothes" d="M8-16l-9-11-3 15zl14-2-5 14z"/>
    </g>
    :villager(_) => return
  }
}

pub view Fiddler() {
  <g class="figure fiddler complexion-1">
    <path class="trousers" d="M-13 16h26v15h5v6H3V25h-6v12h-15v-6h5z"/>
    <path class="sleeves" d="M12-4l16 8 12-12"/>
    <path class="clothes" d="M-12-13h24q7 2 7 10l2 25h-42l2-25q0-8 7-10z"/>
    <Face is_happy={true}/>
    <path class="clothes" d="M-17-31q0-14 17-14t16 11l8 4z"/>
    <path class="fiddle" d="M4-8q0-9 10-7 4 3 7 0 9-2 10 5h16v4H31q-1 7-10 5-3-3-7 0Q4 1 4-8z"/>
    <g class="bow">
      <path class="sleeves" d="M-14-4l4 14 19 1"/>
      <path class="horsehair" d="M9 15l18-42"/>
      <circle class="skin" cx="11" cy="10" r="4"/>
    </g>
  </g>
}

view Arms(is_raised: Bool) {
  hand_y = if is_raised { -14 } else { 7 }

  <path class="sleeves" d="M-12-6L-25 {hand_y}M12-6L25 {hand_y}"/>
  <circle class="skin" cx="-27" cy={hand_y} r="4"/>
  <circle class="skin" cx="27" cy={hand_y} r="4"/>
}

view Face(is_happy: Bool) {
  <circle class="skin" cy="-26" r="15"/>
  if is_happy {
    <path class="blush" d="M-10-20v.1M10-20v.1"/>
    <path class="line" d="M-9-25q3-4 6 0M9-25q-3-4-6 0"/>
    <path class="smile" d="M-5-20h10a5 5 0 0 1-10 0z"/>
  } else {
    <path class="eyes" d="M-6-25v.1M6-25v.1"/>
    <path class="line" d="M-3-17q3-2 6 0"/>
  }
}

// A couple can be matched by this as well as by their color.
view Emblem(couple: Couple) {
  match couple {
    :star => <path class="emblem" d="M0-12l3.5 7.5 8 1-6 5.5 1.6 8L0 6l-7.1 4 1.6-8-6-5.5 8-1z"/>
    :heart => <path class="emblem" d="M0 10C-17-1-8-14 0-5C8-14 17-1 0 10z"/>
    :sun => {
      <circle class="emblem" r="5.5"/>
      for ray in 0..8 {
        <path class="emblem" d="M-2.5-7L0-12l2.5 5z" transform="rotate({ray * 45})"/>
      }
    }
    :leaf => <path class="emblem" d="M-9 11l-1-2 9-11-8 6C-11-6-2-11 10-10C11 2 4 10-6 7z"/>
    :moon => <path class="emblem" d="M2-11A10.5 10.5 0 1 0 11 3A9 9 0 0 1 2-11z"/>
    :drop => <path class="emblem" d="M0-12Q8-2 8 3A8 8 0 0 1-8 3Q-8-2 0-12z"/>
  }
}
