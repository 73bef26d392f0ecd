// Drawings of the tools of the trade.
import ./materials { At, Cord, Line, Shine }

const iron: Literal = "#6d7885"
const wood: Literal = "#b57a40"

pub view Rope(d: Str) {
  <Cord d={d} color="#e0bd78" width={18}/>
  <path
    d={d}
    fill="none"
    stroke="#a17a3a"
    stroke-width="18"
    stroke-dasharray="3 9"
    stroke-linecap="butt"
  />
}

// `top` is where the two rows that the pot itself takes up begin.
pub view Pot(handle: Str, top: Int) {
  <Cord d={handle} color={iron} width={18}/>
  <At x={0} y={top}>
    <circle cx="100" cy="22" r="11" fill={iron}/>
    <path d="M22 58q78 -58 156 0z" fill="#e8975c"/>
    <path d="M14 62H186v88q0 38 -40 38H54q-40 0 -40 -38z" fill="#d0763c"/>
    <rect x="9" y="52" width="182" height="17" rx="8" fill="#f0ad76"/>
    <Shine d="M32 86v56q0 24 20 28"/>
  </At>
}

pub view Flail(chain: Str, ball_x: Int, ball_y: Int) {
  <Cord d={chain} color={iron} width={3}/>
  <g stroke-dasharray="7 17"><Cord d={chain} color="#c3ccd8" width={10}/></g>
  <Cord d="M26 50H140" color={wood} width={22}/>
  <Line d="M40 39l8 22M56 39l8 22M72 39l8 22"/>
  <rect x="132" y="33" width="22" height="34" rx="5" fill={iron}/>
  for angle in 0..360 by 45 {
    <At x={ball_x} y={ball_y} angle={angle}><path d="M-9 -24L0 -42L9 -24z" fill="#e4eaf2"/></At>
  }
  <circle cx={ball_x} cy={ball_y} r="28" fill={iron}/>
  <Shine d="M{ball_x - 17} {ball_y - 3}q2 -12 14 -14"/>
}

pub view Lantern() {
  <Cord d="M-14 -58c-12 -36 40 -36 28 0" color="#d9a441" width={3}/>
  <path d="M-28 -36H28l6 50l-8 52h-52l-8 -52z" fill="#ffe9a0"/>
  <rect x="-9" y="28" width="18" height="38" fill="#fffaf0" stroke-width="3"/>
  <path d="M0 -16C20 10 12 24 0 24S-20 10 0 -16z" fill="#ff8a2a" stroke="none"/>
  <path d="M-37 -34l20 -28h34l20 28z" fill="#d9a441"/>
  <rect x="-35" y="64" width="70" height="22" rx="6" fill="#d9a441"/>
}
