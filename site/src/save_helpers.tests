// Saves as the browser holds them. They're written out here by hand, and not by the page's own
// code, so that a change in their format is noticed.
import test_tabs { BrowserTab, open_blank_tab }
import ./rules/mask { Mask }

pub fn saved_mask(mask: Mask) -> Text { "\"{mask.digits()}\"" }

pub const damaged_mask = `"0123"`

// Each kept mask comes after its name.
pub fn saved_shelf(kept: [(Text, Mask)]) -> Text {
  entries = kept.map(((name, mask)) => "\{\"digits\":\"{mask.digits()}\",\"name\":\"{name}\"}")
  "[{entries.join(",")}]"
}

// The first companion, as it was saved by builds that had no secondary and no struts.
pub fn earlier_setup(diameter: Int, rotation: Int) -> Text {
  companion = `"companion":{"separation":6,"bearing":60,"faintness":10}`
  "\{\"diameter\":{diameter},{companion},\"rotation\":{rotation},\"field\":\"middle\",\"depth\":6}"
}

// Opens the page with just these saved.
pub fn open_with(
  mask: Mask? = none,
  setup: Text? = none,
  shelf: Text? = none,
  history: Text? = none,
) -> BrowserTab {
  tab = open_blank_tab()
  tab.store(:local, "mask", mask.map(it => saved_mask(it)))
  tab.store(:local, "setup", setup)
  tab.store(:local, "shelf", shelf)
  tab.store(:local, "history", history)
  tab.visit("/")
  tab
}

// Saves a mask with no history, as a tab of an earlier build would.
pub fn save_from_other_tab(tab: BrowserTab, mask: Mask) {
  tab.store(:local, "mask", saved_mask(mask))
}
