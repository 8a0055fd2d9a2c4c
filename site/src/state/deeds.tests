// The ways in which a player brings about the deeds of game.stet, for the tests of saving.
import test_tabs { BrowserTab }
import ../player { drag, walk }
import ../rules/expedition { Entry }
import ../saves { straight }

// All that a player can do that's saved.
pub type Deed = step | hint | rescue | landing | leg | undo | clear | opening_wait | linger | drag

pub fn do_deed(tab: BrowserTab, deed: Deed) {
  match deed {
    :step => {
      if tab.is_disabled("Walk") { tab.click("Wait 1 h") }
      walk(tab)
    }
    :leg => tab.click("Wait 1 h")
    :undo => tab.click("Undo")
    :clear => tab.click("Clear")
    :linger => {
      tab.press(",")
      tab.click("Linger")
    }
    :drag => drag(tab, (0, 0), (0, -4))
    :opening_wait => tab.click("Leave an hour later")
    :hint => tab.click("Hint for Stillwater")
    :rescue => tab.click("Call the rover")
    :landing => {
      tab.click("Another moon")
      tab.click("Land")
    }
  }
}

// Twelve steps to the east empty her suit.
pub fn journal_before(deed: Deed) -> List<Entry> {
  straight(:east, if deed == :rescue { 12 } else { 1 })
}
