// The stone that the pause and the tablet are both carved on.
must not panic

import widgets/dialog
import ../keys
import ../presses
import ./save_notice { SaveNotice }

// Its children are its inscription. A click outside it closes it, unless it `needs_answer`.
pub view Stone(
  title_id: Literal,
  motto: Str,
  title: Str,
  needs_answer: Bool = false,
  on.close,
  children: view(),
  buttons: view(),
) {
  <Slab title_id={title_id} needs_answer={needs_answer} on.close={on.close()}>
    <div class="heading">
      // The player may still be holding Space for the brake, so the focus mustn't land on a button.
      <h2 id={title_id} tabindex="-1" autofocus><small>{motto}</small> {title}</h2>
      <SaveNotice/>
    </div>
    <div class="inscription">children()</div>
    <footer>buttons()</footer>
  </Slab>
}

view Slab(title_id: Literal, needs_answer: Bool, on.close, children: view()) {
  if needs_answer {
    <dialog.AlertDialog
      class="stone"
      aria-labelledby={title_id}
      on.close={on.close()}
      on.keydown={keys.press(event)}
      on.pointerdown={presses.note_covering_press(event)}
    >
      children()
    </dialog.AlertDialog>
  } else {
    <dialog.Dialog
      class="stone"
      aria-labelledby={title_id}
      on.close={on.close()}
      on.keydown={keys.press(event)}
      on.pointerdown={presses.note_covering_press(event)}
    >
      children()
    </dialog.Dialog>
  }
}
