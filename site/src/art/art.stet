// Chooses the drawing for each form.
import ../items { Form }
import ./clothes
import ./food
import ./gear
import ./materials { At }
import ./treasure

const book_covers: List<Literal> = ["#8a4fc0", "#c9453a", "#2f8fb0"]

pub view Art(form: Form) {
  <g stroke="#26170f" stroke-width="4" stroke-linejoin="round" stroke-linecap="round">
    match form {
      :crown_whole => <treasure.WholeCrown/>
      :crown_unhinged => <treasure.UnhingedCrown/>
      :mail_spread => <clothes.SpreadMail/>
      :mail_folded => <clothes.FoldedMail/>
      :mail_heaped => <clothes.HeapedMail/>
      :pot_handle_out => <gear.Pot handle="M180 64L278 44" top={0}/>
      :pot_handle_up => <gear.Pot handle="M168 156L152 24" top={100}/>
      :rope_coiled => <gear.Rope d="M280 140Q250 184 100 176A76 76 0 0 1 100 24A65 65 0 0 1 100 154A54 54 0 0 1 100 46A43 43 0 0 1 100 132A32 32 0 0 1 100 68A21 21 0 0 1 100 110"/>
      :rope_snaking => <gear.Rope d="M22 58C60 10 80 80 116 48C160 10 184 60 152 100C120 150 150 184 196 152C250 110 290 150 254 198C226 236 270 250 256 278"/>
      :rope_bent => <gear.Rope d="M50 22C90 70 10 100 46 150C80 190 10 230 44 260C80 290 110 220 150 250C200 290 230 220 278 252"/>
      :cloak_bundled => <clothes.Cloak
        hood_x={50}
        outline="M22 80H80q10 34 56 36q52 4 50 70v70q0 30 -40 30H50q-38 0 -37 -40z"
        folds="M46 120q-12 70 6 140M70 120q50 60 36 146M104 134q62 30 54 110"
      />
      :cloak_draped => <clothes.Cloak
        hood_x={150}
        outline="M122 80h56q8 34 70 34q110 0 138 68q-50 -10 -90 2q-50 -8 -96 2q-50 -10 -96 0q-46 -8 -90 -2q10 -66 70 -70q34 -2 38 -34z"
        folds="M130 116q-50 20 -66 52M152 118v52M176 118q50 16 66 52M240 130q70 4 96 36"
      />
      :cloak_twisted => <clothes.Cloak
        hood_x={50}
        outline="M56 20Q186 0 188 80q2 34 52 34h70l76 4l-14 32l14 34l-80 -6q-70 14 -130 6q-62 -8 -62 -68q-2 -30 -58 -30z"
        folds="M104 30q40 20 22 80M160 46q16 60 -16 116M210 120q10 30 -14 56M264 122q10 30 -10 54M306 146h46"
      />
      :blanket_folded => <clothes.FoldedBlanket/>
      :blanket_rolled => <clothes.RolledBlanket/>
      :blanket_bunched => <clothes.BunchedBlanket/>
      :boot_open => <clothes.OpenBoot/>
      :boot_folded => <clothes.FoldedBoot/>
      :hat_pointed => <clothes.PointedHat/>
      :hat_flattened => <clothes.FlattenedHat/>
      :flail_bent => <gear.Flail chain="M156 50Q254 30 250 130" ball_x={250} ball_y={150}/>
      :flail_straight => <gear.Flail chain="M156 50Q240 86 330 50" ball_x={350} ball_y={50}/>
      :flail_kinked => <gear.Flail chain="M156 50C200 70 90 170 230 152" ball_x={250} ball_y={150}/>
      :sausages_kinked => <food.Sausages
        string="M50 154H120L180 46H250"
        links={[(54, 156, 0), (140, 140, -56), (160, 60, -56), (246, 46, 0)]}
      />
      :sausages_looped => <food.Sausages
        string="M100 22L178 100L100 178L22 100z"
        links={[(56, 56, -45), (144, 56, 45), (144, 144, 135), (56, 144, 225)]}
      />
      :sausages_strung => <food.Sausages
        string="M50 52H350"
        links={[(53, 50, 0), (151, 52, 180), (249, 50, 0), (347, 52, 180)]}
      />
      :map_spread => <treasure.SpreadMap/>
      :map_rolled => <treasure.RolledMap/>
      :gold_heaped | :gold_lined_up => <InEachCell form={form}><treasure.Sack/></InEachCell>
      :books_piled | :books_lined_up => <Books form={form}/>
      :cheese_wheel => <food.CheeseWheel/>
      :cheese_wedges => <InEachCell form={form}><food.CheeseWedge/></InEachCell>
      :bread_whole => <food.WholeBread/>
      :bread_torn => <food.TornBread/>
      :ingot_lying | :ingot_upright => <Small form={form}><treasure.Ingot/></Small>
      :lantern_upright | :lantern_lying => <Small form={form}><gear.Lantern/></Small>
      :bottle_upright | :bottle_lying => <Small form={form}><food.Bottle/></Small>
      :sock_upright | :sock_lying => <Small form={form}><clothes.Sock/></Small>
      :toadstool_upright | :toadstool_lying => <Small form={form}><food.Toadstool/></Small>
      :eggs_lying | :eggs_upright => <InEachCell form={form}><food.Egg/></InEachCell>
    }
  </g>
}

view InEachCell(form: Form, children: view()) {
  for i, cell in form.shape().cells key i {
    <At x={cell.x * 100 + 50} y={cell.y * 100 + 50}>children()</At>
  }
}

view Books(form: Form) {
  for i, cell in form.shape().cells key i {
    <At x={cell.x * 100 + 50} y={cell.y * 100 + 50}><treasure.Book cover={book_covers[i]}/></At>
  }
}

// Stands an upright drawing in two cells, or lays it on its side.
view Small(form: Form, children: view()) {
  shape = form.shape()
  angle = if shape.width > shape.height { 90 } else { 0 }

  <At x={shape.width * 50} y={shape.height * 50} angle={angle}>children()</At>
}
