import test_tabs { css }
import server/scenarios
import ./group { with_stove }
import ./main { play }

test "Escape asks before it discards what's been entered in any form" with scenarios, test_tabs {
  (screen, button, field, entry) = each(
    ("/gear", "Edit trip", "Place", "Site 12"),
    ("/gear", "Add a need", "Name", "Axe"),
    ("/gear", "Pledge Stove", "How many", "2"),
    ("/mine", "Change my dates", "I leave", "2027-07-05"),
  )
  play(() => {
    (lake, _) = with_stove()
    tab = lake.open(lake.ann, screen)
    tab.click(button)
    tab.type(field, entry)
    tab.press("escape")
    if each(true, false) { tab.click("Keep editing") } else { tab.press("escape") }
    expect tab.value(field) == entry

    tab.press("escape")
    tab.click("Discard")
    tab.click(button)
    expect tab.value(field) != entry

    // There's now nothing to lose.
    tab.press("escape")
    expect tab.count(css("dialog")) == 0
  })
}
