// What the drawings are made of. A cell is 100 units, and lines are inked unless they say
// otherwise.

// The page draws these once, and every picture on it can then use them.
pub view Patterns() {
  <svg width="0" height="0" style.position="absolute" aria-hidden="true">
    <pattern id="rings" width="14" height="16" patternUnits="userSpaceOnUse">
      <rect width="14" height="16" fill="#aab6c2"/>
      <path
        d="M0 0a7 7 0 0 0 14 0M-7 8a7 7 0 0 0 14 0a7 7 0 0 0 14 0"
        fill="none"
        stroke="#5d6b7a"
        stroke-width="2"
      />
    </pattern>
    <pattern id="plaid" width="50" height="50" patternUnits="userSpaceOnUse">
      <rect width="50" height="50" fill="#c9453a"/>
      <path d="M14 0v50" stroke="#4a122066" stroke-width="20"/>
      <path d="M0 14h50" stroke="#4a122066" stroke-width="20"/>
      <path d="M39 0v50M0 39h50" stroke="#f7d58a" stroke-width="2"/>
    </pattern>
    <pattern
      id="stripes"
      width="25"
      height="25"
      patternUnits="userSpaceOnUse"
      patternTransform="rotate(45)"
    >
      <rect width="7" height="25" fill="var(--mark)" opacity="0.75"/>
    </pattern>
  </svg>
}

pub view Line(d: Str, color: Literal = "#26170f", width: Int = 3) {
  <path d={d} fill="none" stroke={color} stroke-width={width}/>
}

// A thick line with ink round it.
pub view Cord(d: Str, color: Literal, width: Int) {
  <Line d={d} width={width + 8}/>
  <Line d={d} color={color} width={width}/>
}

pub view Shine(d: Str) { <Line d={d} color="#fff9" width={5}/> }

// Draws its children round the point (x, y), turned clockwise by `angle` degrees.
pub view At(x: Int, y: Int, angle: Int = 0, children: view()) {
  <g transform="translate({x} {y}) rotate({angle})">children()</g>
}
