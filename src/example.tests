// README.md's example, step by step. If one of them changes, change the other.
import test_tabs { BrowserTab, css, open_tab, role }
import server/scenarios { wait }
import ./account { sign_in_by_form }
import ./helpers/desk { suggested }
import ./main { play }

fn add_name(tab: BrowserTab, field: Str, name: Str) {
  tab.type(field, name)
  tab.click("Add")
  wait(1s)
}

fn add_post(tab: BrowserTab, name: Str, reaches: [Str]) {
  tab.click("Add a post")
  tab.type("Name", name)
  for district in reaches {
    tab.type("Districts that it reaches quickly", district)
    tab.click(role(:option, district))
  }

  tab.click("Save")
}

fn headline(tab: BrowserTab) -> Text { tab.texts(css("h1")).join("") }

test "one person goes from an empty board to a suggested move, its request and the arrival"
    with scenarios, test_tabs {
  set_time_limit(2m)
  play(() => {
    tab = open_tab("/")
    sign_in_by_form(tab, "admin", "a-password")
    expect headline(tab) == "The board isn't set up yet"

    tab.click("Set it up")
    for name in ["Abbey", "Dale", "Edge"] { add_name(tab, "New district", name) }
    tab.click(role(:tab, "Posts"))
    add_post(tab, "Depot", ["Abbey"])
    add_post(tab, "Summit", ["Dale", "Edge"])
    tab.click(role(:tab, "Crews"))
    add_name(tab, "New call sign", "Medic 1")

    tab.click("People")
    tab.click("Edit admin@example.com")
    tab.type("Crew", "Medic 1")
    tab.click("Save")
    tab.click("Board")
    expect headline(tab) == "3 districts have no free crew"
    expect tab.is_visible("There's no free crew to move.")

    tab.click("My crew")
    tab.click("We're free at Depot")
    expect headline(tab) == "Free at Depot" and tab.is_visible("You're covering Abbey.")
    tab.click("Board")
    expect headline(tab) == "2 districts have no free crew"
    expect suggested(tab) == ["Medic 1 from Depot to Summit, +1, 15 minutes (a guess)"]
    expect tab.texts(css(".effects dt, .effects dd"))
      == ["Covers", "Dale, Edge", "Leaves uncovered", "Abbey"]

    tab.click("Request this move")
    tab.click("Request the move")
    expect headline(tab) == "3 districts have no free crew"
    expect tab.is_visible(
      "Once all the expected crews arrive, 1 district will still have no free crew."
    )

    tab.click("My crew")
    expect headline(tab) == "Move to Summit"
    tab.click("We've arrived at Summit")
    tab.click("Board")
    expect headline(tab) == "1 district has no free crew"
    expect tab.is_visible("Free at Summit") and tab.is_visible("Just moved")
    expect tab.is_visible(
      "No single move would cover more districts than it would leave uncovered."
    )
  })
}
