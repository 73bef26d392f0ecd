// Drawings of things to eat and drink.
import ./materials { At, Cord, Line, Shine }

const crust: Literal = "#dd9c4a"
const crumb: Literal = "#fdeec6"

// Each link is the x and y of its middle, and its angle.
pub view Sausages(string: Str, links: [(Int, Int, Int)]) {
  <Cord d={string} color="#f0cfae" width={3}/>
  for (x, y, angle) in links key (x, y) {
    <At x={x} y={y} angle={angle}>
      <Cord d="M-23 3q23 -11 46 0" color="#c8573f" width={34}/>
      <Shine d="M-20 -6q14 -6 26 -4"/>
    </At>
  }
}

pub view WholeBread() {
  <path d="M13 58C13 4 287 4 287 58q0 28 -44 28H57q-44 0 -44 -28z" fill={crust}/>
  <Line d="M62 58l22 -22M112 56l24 -25M164 56l24 -25M214 58l20 -20" color={crumb} width={9}/>
}

pub view TornBread() {
  <At x={50} y={14} angle={90}><HalfLoaf/></At>
  <At x={187} y={153} angle={180}><HalfLoaf/></At>
  <Line d="M24 150h1M40 172h1M20 180h1" color={crumb} width={9}/>
}

view HalfLoaf() {
  <path d="M112 -33C-36 -42 -36 42 112 33z" fill={crust}/>
  <path d="M110 -33l12 14l-5 11l8 13l-14 28q-22 -33 -1 -66z" fill={crumb}/>
  <Line d="M30 10l16 -22M64 12l18 -26" color={crumb} width={9}/>
}

pub view CheeseWheel() {
  <path d="M88 13V112h99A90 80 0 0 1 96 187A84 84 0 0 1 13 104A80 90 0 0 1 88 13z" fill="#d9532f"/>
  <path d="M88 26V112h86A78 68 0 0 1 96 174A71 71 0 0 1 26 104A68 78 0 0 1 88 26z" fill="#fbd657"/>
  <Line d="M58 76h0M80 146h0M132 138h0" color="#dba62c" width={21}/>
  <Line d="M50 118h0M72 50h0M106 158h0" color="#dba62c" width={12}/>
}

pub view CheeseWedge() {
  <path d="M-39 -2L18 -33q18 8 21 31v36h-78z" fill="#fbd657"/>
  <Line d="M-39 -2h78"/>
  <Line d="M-20 18h0M20 13h0M2 24h0M14 -16h0" color="#dba62c" width={12}/>
}

pub view Bottle() {
  <rect x="-9" y="-89" width="18" height="20" rx="3" fill="#d9a868"/>
  <path
    d="M-13 -73h26v30q21 12 21 36v82q0 12 -12 12h-44q-12 0 -12 -12v-82q0 -24 21 -36z"
    fill="#3fa57a"
  />
  <rect x="-34" y="14" width="68" height="46" fill={crumb}/>
  <Line d="M-7 32h0M7 32h0M0 43h0" color="#8a2d66" width={13}/>
  <Shine d="M-22 2q-2 -22 12 -30"/>
}

pub view Toadstool() {
  <path d="M-11 -20h22q0 50 11 88q2 18 -22 18t-22 -18q11 -38 11 -88z" fill="#fff3dc"/>
  <path d="M-13 8h26l8 18q-21 8 -42 0z" fill="#ecd9b4"/>
  <path d="M-40 -20C-44 -106 44 -106 40 -20q-40 16 -80 0z" fill="#e23c3c"/>
  <Line d="M-20 -36h0M-6 -64h0M20 -50h0M8 -30h0" color="#fff3dc" width={13}/>
}

pub view Egg() {
  <path d="M0 -39C22 -39 34 4 31 14C26 46 -26 46 -31 14C-34 4 -22 -39 0 -39z" fill="#eaf6f1"/>
  <Line d="M10 -14h0M18 4h0M4 6h0M-12 -4h0" color="#7db5ad" width={6}/>
  <Cord d="M-34 24q34 22 68 0M-28 35q30 2 58 -2" color="#d9b25c" width={4}/>
}
