import test_tabs { css, open_tab }
import server/scenarios
import ./crew { anns_turning_points, choose, figures, sign_in_by_form, try_again, turning_points }
import ./main { play }

test "the example in README.md runs as it's shown" with scenarios, test_tabs {
  set_time_limit(2m)
  play(() => {
    tab = open_tab("/")
    sign_in_by_form(tab, "admin", "a-password")
    tab.click("Write a shift")
    tab.type("Title", "Monday")
    for button in ["Remove lane C", "Make lane B shallower"] { tab.click(button) }
    for goods in ["Apples", "Books", "Coffee"] { tab.click("Deliver {goods}") }
    for button in ["Collect Apples", "Deliver Drums", "Collect Coffee", "Deliver Eggs"] {
      tab.click(button)
    }

    for button in ["Collect Books", "Collect Eggs", "Announce Apples"] { tab.click(button) }
    expect tab.is_visible("Ready to publish. The best run possible takes 0 extra moves.")
    for button in ["Publish", "Publish it", "More for Monday", "Try it yourself"] {
      tab.click(button)
    }

    choose(tab, "AAA")
    expect tab.texts(css(".score dd"))[2] == "4"
    choose(tab, "BA")
    expect tab.is_visible("Shift finished, with 6 extra moves.")

    tab.click("See the review")
    expect tab.texts(css(".figures dt"))
      == ["Ranked runs", "Crane moves", "Extra moves", "Extra with hindsight"]
    expect figures(tab) == ["0", "15", "6", "0"] and turning_points(tab) == anns_turning_points
    expect tab.texts(css(".charge h3"))
      == ["Books in lane A +2", "Coffee in lane A +2", "Eggs in lane A +2"]

    try_again(tab, 2)
    choose(tab, "BBAA")
    expect tab.is_visible("0 extra moves, against 6")
  })
}
