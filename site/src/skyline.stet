// A harbor front that's in ink as far as the present, and in pencil after that.
const house_width = 34
const quay = 170

const known_heights = [44, 58, 52, 76, 92, 108]
const guessed_heights = [122, 132, 112, 88, 70, 80]

pub view Skyline() {
  <svg class="skyline" viewBox="-4 0 416 200" aria-hidden="true">
    <circle class="sun" cx="84" cy="66" r="40"/>
    for i, height in known_heights key i { <House class="inked" position={i} height={height}/> }
    for i, height in guessed_heights key i {
      <House
        class="penciled"
        style.animation-delay="{200 * i}ms"
        position={known_heights.size + i}
        height={height}
      />
    }
    <path class="water" d="M0 182 q12 -7 24 0 {"t24 0 ".repeat(16)}"/>
    <path class="water" d="M36 194 q12 -7 24 0 {"t24 0 ".repeat(13)}"/>
  </svg>
}

view House(position: Int, height: Int, ...g) {
  <g transform="translate({position * house_width} {quay})" ...>
    <path d="M2 0 V{-height} {roof(position % 3)} V0 Z"/>
    for floor in 0..(height - 8) / 18 {
      for x in [9, 20] {
        <rect x={x} y={6 - height + 18 * floor} width="5" height="8"/>
      }
    }
  </g>
}

// A pointed gable, a stepped one and a dome, each 30 wide.
table roof(kind: Int) -> Str {
  0    => "l15 -20 l15 20"
  1    => "v-6 h5 v-6 h5 v-6 h10 v6 h5 v6 h5 v6"
  else => "h3 a12 16 0 0 1 24 0 h3"
}
