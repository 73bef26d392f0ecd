// The walk home. The country slides past the adventurer until the cottage arrives.
import ./materials { Cord }
import ./scenery { Moon, Pine, Stars }

// The children are the pack on the adventurer's back, in a box that's 150 units square.
pub view Road(is_walking: Bool, wears_crown: Bool, children: view()) {
  <svg
    class="road"
    class.walking={is_walking}
    viewBox="0 46 800 234"
    preserveAspectRatio="xMidYMax slice"
    aria-hidden="true"
  >
    <Stars width={800} height={150}/>
    <Moon x={130} y={98}/>
    <path
      class="far"
      d="M-200 170l120 -60l140 80l130 -70l120 70l160 -100l150 100l90 -50l90 40V280H-200z"
      fill="#55406a"
    />
    <g class="middle">
      for i in -8..11 {
        <Pine x={i * 83 + i * i % 7 * 8} y={268 + i * i % 5 * 11} color="#2d2a4a"/>
      }
    </g>
    <path d="M0 246H800V280H0z" fill="#232d36"/>
    <g class="near">
      for i in -14..9 {
        <ellipse cx={i * 97} cy={258 + i * i % 3 * 11} rx="11" ry="3" fill="#3d4650"/>
      }
      <Cottage/>
    </g>
    <g transform="translate(400 256)">
      <Leg is_behind={true}/>
      <Leg is_behind={false}/>
      <g class="body">
        <g transform="translate(-148 -196) rotate(6)">
          <svg width="150" height="150">children()</svg>
        </g>
        <Adventurer wears_crown={wears_crown}/>
      </g>
    </g>
  </svg>
}

view Leg(is_behind: Bool) {
  <g class="leg inked" class.behind={is_behind}>
    <Cord d="M0 -52V-18" color="#4d5878" width={10}/>
    <path d="M-8 -24H8v12q14 2 14 12H-8z" fill="#7d4526"/>
  </g>
}

view Adventurer(wears_crown: Bool) {
  <g class="inked">
    <path d="M2 -112q24 -6 28 14l-6 56h-44z" fill="#4a9160"/>
    <Cord d="M0 -114q26 6 -8 44" color="#7d4526" width={3}/>
    <Cord d="M60 -122L52 -6" color="#b57a40" width={2}/>
    <Cord d="M16 -98q12 24 36 14" color="#5aa872" width={8}/>
    <circle cx="57" cy="-85" r="7" fill="#f0bf94"/>
    <circle cx="24" cy="-128" r="19" fill="#f0bf94"/>
    <path d="M8 -116q-12 -30 14 -33q18 0 21 14q-20 -4 -24 4z" fill="#a9502a"/>
    <path d="M34 -129v1M29 -119q4 3 8 0" fill="none"/>
    if wears_crown {
      <path class="worn-crown" d="M6 -141l-6 -26l14 10l9 -17l9 17l14 -10l-5 26z" fill="#f5c33b"/>
    }
  </g>
}

view Cottage() {
  <g class="inked" transform="translate(510 252)">
    <path d="M130 -110v-52h24v70z" fill="#8a7f86"/>
    <path d="M0 0v-90h180V0z" fill="#dcc7a0"/>
    <path d="M-18 -82q20 -62 54 -64h108q34 2 54 64q-108 14 -216 0z" fill="#a8844e"/>
    <path d="M26 0v-44q22 -34 44 0V0z" fill="#ffd873"/>
    <path d="M104 -60h48v34h-48zM128 -60v34M104 -43h48" fill="#ffd873"/>
    <path d="M26 2h44l-20 26h-110z" fill="#ffd87340" stroke="none"/>
  </g>
}
