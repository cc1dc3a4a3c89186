// The school, cut open like a doll's house.
import ../words { Hour, Place }

pub const width = 900.0
pub const height = 460.0
pub const room_height = 112.0

pub data Room { left: F64, floor: F64, width: F64 }

pub table room(place: Place) -> Room {
  :classroom  => Room { left: 210.0, floor: 415.0, width: 270.0 }
  :library    => Room { left: 210.0, floor: 285.0, width: 270.0 }
  :kitchen    => Room { left: 490.0, floor: 415.0, width: 190.0 }
  :greenhouse => Room { left: 700.0, floor: 415.0, width: 180.0 }
  :tower      => Room { left: 30.0, floor: 235.0, width: 170.0 }
}

// The sky's colors are in school.css, where they can fade from one hour to the next.
pub view Grounds(hour: Hour) {
  <g class="grounds at-{hour.name}">
    <rect class="sky" width={width} height={height}/>
    <g class="stars">
      for i in 0..46 {
        <circle
          cx={(i * i * 37 + i * 211) % 900}
          cy={(i * i * 53 + i * 29) % 270 + 8}
          r={1.0 + F64(i % 3) * 0.45}
        />
      }
    </g>
    <g class="sun"><circle r="48" opacity="0.18"/><circle r="30"/></g>
    <path class="moon" d="M 770 42 a 34 34 0 1 0 30 50 a 29 29 0 0 1 -30 -50"/>
    <g class="clouds">
      <path d="M 560 110 a 16 16 0 0 1 18 -22 a 24 24 0 0 1 45 -2 a 15 15 0 0 1 14 24 z"/>
      <path d="M 790 180 a 12 12 0 0 1 14 -17 a 18 18 0 0 1 34 -1 a 11 11 0 0 1 10 18 z"/>
    </g>
    <path
      class="hills"
      d="M 0 330 Q 200 250 480 320 Q 660 200 780 262 Q 840 240 900 256 V 460 H 0 Z"
    />
    <rect class="lawn" y="420" width={width} height="40"/>
  </g>
}

pub view School(hour: Hour) {
  <g class="school">
    <Walls/>
    <Tower/>
    <Library/>
    <Classroom/>
    <Kitchen/>
    <Greenhouse/>
    <Clock hour={hour}/>
  </g>
}

view Walls() {
  <rect class="stone" x="622" y="196" width="30" height="90"/>
  <rect class="stone" x="617" y="188" width="40" height="11"/>
  <path class="stone" d="M 200 160 H 490 V 290 H 690 V 425 H 200 Z"/>
  <path class="roof" d="M 200 162 V 104 H 452 L 506 162 Z M 490 292 V 240 H 658 L 702 292 Z"/>
  <path class="slates" d="M 204 124 H 466 M 204 143 H 484 M 494 258 H 668 M 494 275 H 684"/>
  for x in [270, 380] {
    <path class="stone" d="M {x} 152 v -24 l 16 -18 l 16 18 v 24 z"/>
    <path class="lit" d="M {x + 9} 147 v -14 a 7 7 0 0 1 14 0 v 14 z"/>
  }
  <path class="stone" d="M 20 115 H 210 V 246 L 200 258 V 425 H 36 V 258 L 20 246 Z"/>
  <path class="roof" d="M 6 117 Q 84 84 115 16 Q 146 84 224 117 Z"/>
  <path class="flag" d="M 115 18 V 2 l 26 5 l -26 6"/>
  <path
    class="mortar"
    d="M 48 276 h 22 m -12 12 h 16 M 164 322 h 22 m -14 12 h 18 M 50 372 h 20 m -12 12 h 20 M 160 392 h 24"
  />
  <path class="wood" d="M 96 425 v -42 a 22 22 0 0 1 44 0 v 42 z M 118 361 v 64"/>
}

view Interior(place: Place) {
  inside = room(place)

  <rect
    class="wall-{place.name}"
    x={inside.left}
    y={inside.floor - room_height}
    width={inside.width}
    height={room_height}
  />
  <rect class="wood" x={inside.left} y={inside.floor - 2.0} width={inside.width} height="7"/>
}

view Tower() {
  <Interior place={:tower}/>
  <path class="pane" d="M 146 196 v -32 a 20 20 0 0 1 40 0 v 32 z"/>
  <path class="line" d="M 132 198 l -14 35 m 14 -35 l 14 35 m -14 -35 v 35"/>
  <path class="brass" d="M 110 204 l 50 -34 l 7 12 l -53 29 z"/>
}

view Library() {
  <Interior place={:library}/>
  for left in [296, 388] {
    <rect class="wood" x={left} y="188" width="82" height="95"/>
    for shelf in 0..3 {
      for book in 0..8 {
        tall = 17 + (book * 5 + shelf * 3 + left) % 7
        <rect
          class="book-{(book * book + book / 3 + shelf + left / 7) % 4}"
          x={left + 5 + book * 9}
          y={217 + shelf * 30 - tall}
          width="8"
          height={tall}
        />
      }
    }
  }
}

view Classroom() {
  <Interior place={:classroom}/>
  <rect class="blackboard" x="304" y="314" width="118" height="52" rx="2"/>
  <text class="chalk" x="363" y="332">"I must not"</text>
  <text class="chalk" x="363" y="346">"enlarge the newt"</text>
  <path class="pane" d="M 436 366 v -32 a 17 17 0 0 1 34 0 v 32 z m 17 0 v -49 m -17 26 h 34"/>
  <path class="wood" d="M 420 386 h 54 v 6 h -5 v 21 h -5 v -21 h -34 v 21 h -5 v -21 h -5 z"/>
}

view Kitchen() {
  <Interior place={:kitchen}/>
  <path class="brick" d="M 598 413 v -68 l 16 -42 h 46 l 16 42 v 68 z"/>
  <path class="iron" d="M 610 413 v -34 a 27 27 0 0 1 54 0 v 34 z"/>
  <path
    class="fire"
    d="M 622 413 q -4 -12 5 -19 q 1 7 5 7 q -1 -9 6 -14 q 0 9 6 13 q 4 -2 4 -6 q 9 9 4 19 z"
  />
  <path class="brass" d="M 622 372 h 30 q 3 17 -15 17 q -18 0 -15 -17 z"/>
  <path class="line" d="M 637 352 v 20 M 566 303 v 24 M 586 303 v 16"/>
  <circle class="brass" cx="566" cy="336" r="9"/>
  <circle class="brass" cx="586" cy="326" r="7"/>
}

view Greenhouse() {
  <path class="glass" d="M 694 420 V 318 Q 790 236 886 318 V 420 Z"/>
  <path
    class="glazing"
    d="M 694 318 H 886 M 694 366 H 886 M 742 288 V 415 M 790 278 V 415 M 838 288 V 415"
  />
  <rect class="wood" x="694" y="413" width="192" height="9"/>
  for x in [778, 866] {
    <path
      class="leaves"
      d="M {x} 398 q -22 -10 -18 -36 q 14 6 18 24 q -6 -30 4 -46 q 8 20 0 46 q 4 -14 14 -18 q 2 22 -18 30 z"
    />
    <path class="brick" d="M {x - 11} 396 h 22 l -4 17 h -14 z"/>
  }
}

// The angles keep growing through the day, so that the hand is seen to go backward when it's
// undone.
table hand_angle(hour: Hour) -> Int {
  :midnight => 0
  :dawn     => 180
  :noon     => 360
  :teatime  => 480
  :dusk     => 600
}

view Clock(hour: Hour) {
  <g transform="translate(118 302)">
    <circle class="brass" r="34"/>
    <circle class="dial" r="28"/>
    for mark in 0..12 {
      <path class="line" d="M 0 -26 v 3" transform="rotate({mark * 30})"/>
    }
    <path class="line" d="M 0 0 v -21"/>
    <path class="hour-hand" d="M 0 3 v -18" style.transform="rotate({hand_angle(hour)}deg)"/>
  </g>
}
