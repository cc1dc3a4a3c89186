// The newt, facing left. Its nose is at x = 0 and its feet are at y = 0.

pub const length = 200.0
pub const height = 76.0

pub view Newt(is_asleep: Bool, snores_ahead: Bool = false) {
  <g class="newt">
    <Leg x={80} is_far={true}/>
    <Leg x={138} is_far={true}/>
    <path
      class="crest"
      d="M 60 -46 q 5 -16 13 -6 q 6 -14 13 -2 q 7 -13 13 0 q 8 -11 13 2 q 9 -9 12 4 q 10 -5 11 9 z"
    />
    <path
      class="skin"
      d="M 1 -32 C 1 -50 18 -57 36 -55 C 48 -54 54 -49 64 -49 C 84 -54 110 -54 132 -44 C 152 -36 172 -34 182 -48 C 188 -57 184 -68 176 -72 C 194 -72 204 -54 197 -37 C 189 -17 160 -10 132 -12 C 108 -6 80 -7 58 -14 C 36 -10 1 -12 1 -32 Z"
    />
    <path
      class="belly"
      d="M 8 -20 C 24 -15 44 -19 58 -22 C 84 -18 110 -19 132 -21 C 156 -18 180 -22 194 -34 C 185 -17 160 -11 132 -13 C 108 -7 80 -8 58 -15 C 40 -12 18 -12 8 -20 Z"
    />
    for (x, y, r) in [
      (74, -40, 4), (90, -33, 3), (102, -42, 5), (120, -35, 3), (141, -31, 4), (162, -28, 3),
      (184, -35, 2),
    ]
        key x {
      <circle class="spot" cx={x} cy={y} r={r}/>
    }
    <Leg x={66} is_far={false}/>
    <Leg x={122} is_far={false}/>
    <circle class="cheek" cx="48" cy="-33" r="5"/>
    <path class="line" d="M 5 -29 Q 22 -19 42 -29 M 9 -39 v 0.5 M 16 -38 v 0.5"/>
    <Eye x={17} y={-53} is_shut={is_asleep}/>
    <Eye x={39} y={-53} is_shut={is_asleep}/>
    if is_asleep and snores_ahead {
      <text class="snore" x="-10" y="-44" text-anchor="end">"z z z"</text>
    } else if is_asleep {
      <text class="snore" x="52" y="-68">"z z z"</text>
    }
  </g>
}

// The disguise satisfies the rulebook, but it's not a good one.
pub view Teapot() {
  <g class="newt disguised">
    <path
      class="skin"
      d="M 128 -20 C 176 -14 186 -70 150 -70 C 138 -70 134 -60 142 -54 C 146 -64 164 -60 160 -46 C 156 -34 142 -32 130 -36 Z"
    />
    <path class="china" d="M 52 -16 C 24 -20 30 -48 12 -62 l 14 -3 C 40 -56 36 -42 52 -42 Z"/>
    <path class="china" d="M 66 0 C 30 -20 42 -66 72 -68 h 38 C 140 -66 152 -20 116 0 Z"/>
    <path class="china" d="M 70 -68 q 21 -18 42 0 z M 91 -77 a 4 4 0 1 1 0.1 0"/>
    <path class="pattern" d="M 52 -20 q 10 -9 20 0 t 20 0 t 20 0 t 18 0"/>
    <Eye x={74} y={-46} is_shut={false}/>
    <Eye x={96} y={-46} is_shut={false}/>
  </g>
}

view Leg(x: Int, is_far: Bool) {
  <path
    class={if is_far { "far-leg" } else { "skin" }}
    d="M {x - 5} -24 q 3 10 -3 17 l -8 2 q -3 3 2 3 l 4 -1 q -3 4 2 3 l 4 -2 q 1 4 5 1 q 10 -9 8 -23"
  />
}

view Eye(x: Int, y: Int, is_shut: Bool) {
  if is_shut {
    <circle class="skin" cx={x} cy={y} r="9"/>
    <path class="line" d="M {x - 6} {y} q 6 6 12 0"/>
  } else {
    <circle class="eye" cx={x} cy={y} r="9"/>
    <g class="pupil">
      <circle cx={x - 2} cy={y + 1} r="4.5"/>
      <circle class="glint" cx={x - 3} cy={y - 1} r="1.5"/>
    </g>
  }
}
