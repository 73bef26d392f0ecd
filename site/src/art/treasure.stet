// Drawings of the loot.
import ./materials { At, Cord, Line, Shine }

const gold: Literal = "#f5c33b"

pub view WholeCrown() {
  <path d="M48 140C36 30 264 30 252 140z" fill="#b3213f"/>
  <path d="M38 150L22 58l42 50l20 -58l34 54l32 -70l32 70l34 -54l20 58l42 -50l-16 92z" fill={gold}/>
  <Shine d="M34 90l8 40M144 68l-14 32M82 76l-8 26"/>
  <rect x="33" y="134" width="234" height="32" rx="6" fill="#e0a020"/>
  <rect x="24" y="163" width="252" height="25" rx="12" fill="#fffaf0"/>
  <Line d="M55 172v7M93 172v7M131 172v7M169 172v7M207 172v7M245 172v7" width={5}/>
  for (x, y) in [(22, 52), (84, 43), (150, 26), (216, 43), (278, 52)] key x {
    <circle cx={x} cy={y} r="11" fill="#fffaf0"/>
  }
  <path d="M150 88l15 19l-15 19l-15 -19z" fill="#e23350"/>
  for x in [66, 150, 234] { <ellipse cx={x} cy="149" rx="12" ry="8" fill="#4d9be8"/> }
  for x in [108, 192] { <circle cx={x} cy="149" r="7" fill="#43c07c"/> }
}

pub view UnhingedCrown() {
  <Cord d="M28 30V272H370" color="#b3213f" width={14}/>
  for y in [52, 146] { <At x={50} y={y} angle={90}><CrownPlate/></At> }
  for x in [54, 152, 250, 348] { <At x={x} y={250}><CrownPlate/></At> }
}

view CrownPlate() {
  <path d="M-34 20l-4 -38l22 16L0 -28L16 -2l22 -16l-4 38z" fill={gold}/>
  <rect x="-38" y="20" width="76" height="17" rx="8" fill="#fffaf0"/>
  <Line d="M-19 27v3M0 27v3M19 27v3" width={4}/>
  <circle cy="-31" r="8" fill="#fffaf0"/>
  <path d="M0 -4l8 9l-8 9l-8 -9z" fill="#e23350" stroke-width="2.5"/>
}

pub view Sack() {
  <path
    d="M-12 -20l-11 -17q12 5 23 -2q11 7 23 2l-11 17C44 -2 52 39 20 39h-40C-52 39 -44 -2 -12 -20z"
    fill="#c79a5b"
  />
  <Cord d="M-13 -20h26" color="#b3213f" width={3}/>
  <circle cy="13" r="16" fill={gold} stroke-width="3"/>
  <Line d="M0 5v16M-8 13h16" color="#b07a12" width={4}/>
}

pub view Book(cover: Literal) {
  <path d="M-35 20h68v19h-58q-10 0 -10 -10z" fill="#fff3d6"/>
  <path d="M-35 30v-60q0 -9 10 -9h61v63h-61q-8 0 -10 6z" fill={cover}/>
  <Line d="M-22 -38v61"/>
  <path d="M7 -26l5 13l13 5l-13 5l-5 13l-5 -13l-13 -5l13 -5z" fill={gold} stroke="none"/>
}

pub view SpreadMap() {
  <path d="M16 20l54 -6l58 8l56 -8l-4 66l-9 8l11 8l3 86l-56 5l-58 -8l-56 7l5 -80z" fill="#f3dfae"/>
  <path
    d="M36 96C30 40 84 34 110 48s56 -6 52 44s6 72 -44 70S40 160 36 96z"
    fill="#bcca82"
    stroke-width="2"
  />
  <Line d="M56 86l14 -24l14 24M80 78l11 -17l14 25"/>
  <g stroke-dasharray="2 9"><Line d="M58 132q30 22 44 -8t34 -26" color="#8c2a20" width={4}/></g>
  <Line d="M130 72l18 18m0 -18l-18 18" color="#c8281e" width={6}/>
}

pub view RolledMap() {
  <path d="M26 24H372v52H26a13 26 0 0 1 0 -52z" fill="#f3dfae"/>
  <ellipse cx="372" cy="50" rx="14" ry="26" fill="#d8bb7e"/>
  <Line d="M372 38c9 6 4 28 -3 20M20 62H356" color="#a5824a"/>
  <Line d="M84 35l14 14m0 -14l-14 14" color="#c8281e" width={5}/>
  <rect x="188" y="22" width="24" height="56" fill="#b3213f"/>
  <circle cx="200" cy="50" r="17" fill="#d8343f"/>
}

// Like every small thing, this is drawn upright round its middle.
pub view Ingot() {
  <path d="M34 -86V86L-30 68V-68z" fill="#c3ccd8"/>
  <path d="M-30 -68l16 4V64l-16 4z" fill="#f4f8ff"/>
  <Line d="M10 -16l11 16l-11 16l-11 -16zM10 -50v20M10 30v20" color="#75829a" width={4}/>
}
