import test_tabs { css }
import server/scenarios
import ./crew { choose, joined, turning_points }
import ./main { play }

test "a newcomer practices on a server with no shifts" with scenarios, test_tabs {
  play(() => {
    tab = joined("ann").open_tab("/")
    tab.click("Practice meanwhile")
    choose(tab, "ABCCAC")
    expect tab.is_visible("Finished, with 2 extra moves.")
    tab.click("See the review")
    expect tab.texts(css(".charge h3")) == ["Radios in lane A +2"]

    // Tents, Milk, Books and Radios leave in the order that they come, and there are three lanes.
    expect turning_points(tab) == [
      "2 extra moves: 2 unavoidable, 0 misjudged, 0 bad luck.",
      "No placement could have been better.",
    ]

    tab.click("Start over")
    expect tab.texts(css(".score dd")) == ["0/6", "0", "0"]
    choose(tab, "A")
    tab.click("New sequence")
    expect tab.texts(css(".score dd")) == ["0/12", "0", "0"]
  })
}
