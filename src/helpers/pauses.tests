// The two usual reasons for a scene to pause. Any other wait of a few seconds says why it's there.
import test_tabs { BrowserTab }
import server/scenarios { wait }

// Lets someone else's change reach the open screens. For a moment after that, the page would drop a
// click on a control that has moved, so this outlasts that too.
pub fn let_screens_catch_up() { wait(2s) }

// Clicks, and then waits until the next click won't be taken for half of a double tap.
pub fn press(tab: BrowserTab, target: Str) {
  tab.click(target)
  wait(1s)
}
