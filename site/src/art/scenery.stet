// The country at dusk.

// The hills behind the whole page, with the castle that the crown came from.
pub view Backdrop() {
  <svg
    class="backdrop"
    viewBox="0 0 1600 900"
    preserveAspectRatio="xMinYMax slice"
    aria-hidden="true"
  >
    <Stars width={1600} height={430}/>
    <Moon x={1120} y={175}/>
    <path
      d="M0 520l130 -70l120 60l190 -130l170 130l160 -60l110 70l220 -150l200 140l140 -60l160 90V900H0z"
      fill="#55406a"
    />
    <path
      d="M1250 600V470h12v12h12v-12h12v40h22V420l22 -52l22 52v100h16v-22h12v10h12v-10h12V600z"
      fill="#332c50"
    />
    <path d="M0 570q160 -20 380 50t520 -10t700 20V900H0z" fill="#332c50"/>
    for i in 0..17 {
      <Pine x={20 + i * 97 + i * i % 5 * 13} y={700 + i % 3 * 12} color="#22263f"/>
    }
    <path d="M0 690q400 -50 800 -10t800 -10V900H0z" fill="#1b2430"/>
  </svg>
}

// These are scattered by arithmetic, so that they're the same each time.
pub view Stars(width: Int, height: Int) {
  for i in 1..=width / 22 {
    <circle
      cx={i * i * 379 % 1601 * width / 1601}
      cy={i * 7919 % 433 * height / 433}
      r={0.8 + F64(i % 3) / 2.0}
      fill="#fff3d6"
      opacity="0.6"
    />
  }
}

pub view Moon(x: Int, y: Int) {
  <path d="M{x} {y - 30}a30 30 0 1 0 26 45a27 27 0 0 1 -26 -45z" fill="#ffedbd"/>
}

pub view Pine(x: Int, y: Int, color: Literal) {
  <path d="M{x} {y - 130}l22 44h-10l24 42h-13l25 44h-96l25 -44h-13l24 -42h-10z" fill={color}/>
}
