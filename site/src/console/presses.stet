// Keeps a double click from counting as two decisions.
import ../desk
import ../session/moves { Move }

// For a button whose place is taken by the next step's, such as “They're drained”. The wait keeps
// a second press from confirming that one too.
pub action make_once(move: Move) {
  skip if running

  desk.make(move, desk.revision)
  await sleep(500ms)
}

// A button that can appear under the pointer ignores the rest of the double click that brought it.
pub fn is_first_click(click: PointerEvent) -> Bool { click.click_count < 2 }
