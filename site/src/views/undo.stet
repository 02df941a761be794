// The button that takes back the last move. It goes just before the heading that a move gives the
// focus to, so it's in sight after a slip, and Shift+Tab reaches it.
import icons { Icon }

import ../session

pub view Undo() {
  if session.can_undo {
    <button class="undo" on.click={session.undo()}><Icon name={icons.undo_2}/>"Undo"</button>
  }
}
