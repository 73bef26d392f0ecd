// The marks on the things that Check has said to take out. They belong to this tab, and aren't
// saved.
import ./bags { Bag }
import ./hints { Verdict }
import ./items { Item }

pub var marked = List<Item>()

// All that bears on the marks. A step is a move, an Undo or a Redo, and `taken_out` is the thing
// that the player took out by hand, if that's what it was.
pub type Event =
  | checked(Verdict)
  | stepped(before: Bag, after: Bag, taken_out: Item?)
  | reset  // The pack was opened, started over, or changed by another tab.

pub fn update(event: Event) {
  match event {
    :checked(:stuck(clearing)) => @marked = clearing.leaving
    :checked(:too_early) => {}

    // A drop may move nothing, and so may undoing a Start over.
    :stepped(before, after, _) if after == before => {}
    :stepped(_, after, some(item)) if @marked.has(item) => @marked.retain(it => after.has(it))
    :checked(:finishable(_)) | :stepped(_, _, _) | :reset => @marked = []
  }
}
