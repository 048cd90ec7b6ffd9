// Helpers for the tests that open the page.
import test_tabs { BrowserTab, css }
import ./rules/building { Building }
import ./sample/made_up

// The weeks that the page opens with.
pub fn first_weeks() -> Building { made_up.building(1) }

// One attribute of everything that matches, in the order of the page.
pub fn attributes(tab: BrowserTab, parent: Str, child: Str, name: Str) -> List<Text> {
  List.filled_by(tab.count(css("{parent} > {child}")), i => {
    tab.attribute(css("{parent} > :nth-child({i + 1} of {child})"), name) else ""
  })
}
