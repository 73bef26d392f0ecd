// Drawings of things to wear and to sleep in.
import ./materials { Cord, Line, Shine }

const leather: Literal = "#a9622f"
const cuff: Literal = "#d99a5b"
const wool: Literal = "#4a9160"
const felt: Literal = "#5f6fd6"

pub view SpreadMail() {
  <path d="M14 26L160 13h80l146 13l-6 58l-95 2l3 100H112l3 -100l-95 -2z" fill="url(#rings)"/>
  <Collar x={200} y={14}/>
  <Cord d="M118 142H282M20 30l5 50M380 30l-5 50" color={leather} width={11}/>
}

pub view FoldedMail() {
  <rect x="14" y="120" width="272" height="66" rx="26" fill="url(#rings)"/>
  <rect x="14" y="15" width="272" height="146" rx="26" fill="url(#rings)"/>
  <Line d="M62 16l16 144M238 16l-16 144"/>
  <Collar x={150} y={16}/>
}

pub view HeapedMail() {
  <path d="M14 286V56Q14 14 52 15T88 70q0 44 50 44t50 54q0 44 50 46t48 72z" fill="url(#rings)"/>
  <Line d="M16 130q40 -24 80 -30M16 240q50 22 90 4t92 -42M150 284q20 -34 70 -34"/>
  <Cord d="M26 28h52M280 250v30" color={leather} width={11}/>
  <Collar x={100} y={150}/>
}

view Collar(x: Int, y: Int) {
  <path d="M{x - 44} {y}q4 36 34 44l10 22l10 -22q30 -8 34 -44z" fill={leather}/>
  <path d="M{x - 29} {y}q4 30 29 30t29 -30z" fill="#333b47"/>
}

pub view Cloak(outline: Str, folds: Str, hood_x: Int) {
  <path d={outline} fill={wool}/>
  <Line d={folds} color="#275c3b" width={5}/>
  <g transform="translate({hood_x} 0)">
    <path d="M0 92C-54 84 -38 30 0 11C38 30 54 84 0 92z" fill="#5aa872"/>
    <path d="M0 84C-30 76 -22 48 0 36C22 48 30 76 0 84z" fill="#1c3a28"/>
    <circle cy="92" r="10" fill="#f5c33b"/>
  </g>
}

pub view FoldedBlanket() {
  for y in [130, 72, 14] {
    <rect x="13" y={y} width="174" height="57" rx="27" fill="url(#plaid)"/>
    <Line d="M52 {y + 29}H186"/>
  }
}

pub view RolledBlanket() {
  <rect x="12" y="14" width="374" height="72" rx="30" fill="url(#plaid)"/>
  <ellipse cx="360" cy="50" rx="28" ry="36" fill="#dd6553"/>
  <Line d="M360 50c10 2 8 18 -2 18c-20 -2 -16 -40 4 -40c22 2 20 46 2 57"/>
  <Cord d="M96 17q-9 33 0 66M272 17q-9 33 0 66" color={leather} width={12}/>
}

pub view BunchedBlanket() {
  <path
    d="M14 186q-4 -40 10 -68q44 -12 86 -6q-2 -50 8 -96l32 14l36 -16q8 50 4 98q44 -6 86 6q14 28 10 68q-70 -10 -136 0q-66 -10 -136 0z"
    fill="url(#plaid)"
  />
  <Line d="M110 112q10 30 -50 46M190 112q-6 30 54 44M150 30q-12 60 4 120"/>
}

pub view OpenBoot() {
  <path d="M17 30H83V196q4 20 44 24q62 6 60 52H14q-4 -40 5 -70z" fill={leather}/>
  <path d="M10 13H90l-3 48H13z" fill={cuff}/>
  <ellipse cx="50" cy="18" rx="38" ry="8" fill="#3a2113"/>
  <Line
    d="M56 90l20 16m0 -16l-20 16M56 122l20 16m0 -16l-20 16M56 154l20 16m0 -16l-20 16"
    color="#f3dcae"
  />
  <Sole y={270}/>
}

pub view FoldedBoot() {
  <path d="M17 50H83V96q4 20 44 24q62 6 60 52H14q-4 -40 5 -70z" fill={leather}/>
  <path d="M17 66Q12 10 66 14l90 22l-16 66L60 76z" fill={leather}/>
  <path d="M144 26l42 12l-20 74l-42 -10z" fill={cuff}/>
  <Sole y={170}/>
}

view Sole(y: Int) {
  <path d="M12 {y}H188v17H84l-22 -7v7H12z" fill="#4a2a18"/>
  <Cord d="M20 {y - 38}l70 -16" color="#4a2a18" width={7}/>
  <rect x="44" y={y - 56} width="20" height="20" rx="4" fill="#f5c33b" stroke-width="3"/>
  <Shine d="M132 {y - 36}q26 4 36 18"/>
}

pub view PointedHat() {
  <ellipse cx="150" cy="164" rx="138" ry="24" fill="#4a57b5"/>
  <path
    d="M92 158Q118 100 124 52Q134 2 186 20q-22 8 -16 34q8 50 38 104q-58 22 -116 0z"
    fill={felt}
  />
  <Cord d="M100 148q50 18 100 0" color="#f5c33b" width={10}/>
  <Star x={152} y={108}/>
  <Star x={146} y={58}/>
}

pub view FlattenedHat() {
  <ellipse cx="200" cy="68" rx="188" ry="20" fill="#4a57b5"/>
  <path d="M110 64q-6 -44 60 -48q80 -8 170 14q-50 0 -56 34q-86 18 -174 0z" fill={felt}/>
  <Cord d="M114 61q84 16 168 0" color="#f5c33b" width={7}/>
  <Star x={170} y={40}/>
  <Star x={234} y={38}/>
}

view Star(x: Int, y: Int) {
  <path d="M{x} {y - 15}l4 11l11 4l-11 4l-4 11l-4 -11l-11 -4l11 -4z" fill="#ffe9a0" stroke="none"/>
}

pub view Sock() {
  <path d="M-34 -84H12V18L34 50C46 76 16 96 -4 76L-32 42q-8 -12 -2 -30z" fill="#f3e9d8"/>
  <Line d="M-28 -42H6M-28 -20H6M-28 2H6" color="#2f9aa0" width={9}/>
  <path d="M34 50C46 76 16 96 -4 76z" fill="#e2703a"/>
  <rect x="-37" y="-87" width="52" height="26" rx="6" fill="#e2703a"/>
}
