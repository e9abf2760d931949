// What a press comes to when news has just changed the screen, and may not have been read.
import calls { Edit, Seen }
import test_tabs { css }
import server/scenarios { becomes_true, wait }
import ../crews
import ../districts { Name }
import ../helpers/desk { latest_words }
import ../helpers/fixture { Fixture, Word, say, small_valley, status_of }
import ../helpers/phone { button_for, buttons, labels }
import ../main { play }
import ../people { invited }
import ../posts

// ## A report, a request or a call-back

test "a crew that taps Arrived just as it's called back isn't taken to be back"
    with scenarios, test_tabs {
  play(() => {
    valley = small_valley()
    say(valley.ann, :free(valley.depot))
    valley.send_medic_1_to_summit()
    cab = valley.ann.open_tab("/crew")
    arrived = css(".status-card button")
    expect cab.texts(arrived) == ["We've arrived at Summit"]

    valley.call_back_medic_1()
    expect becomes_true(1s, () => cab.is_visible("Go back to Depot"))
    cab.tap(arrived)
    expect status_of(valley.ann) == "returning to Depot"
    expect cab.is_visible(
      "That wasn't saved, because Medic 1 is now returning to Depot. Check, and try again."
    )

    wait(2s)
    cab.tap(arrived)
    expect status_of(valley.ann) == "free at Depot"
  })
}

type News = crewmate_says(Word) | is_sent | is_called_back
data Round { news: News, has_time_to_read: Bool, word: Word }

test "no press but busy overrides news that the crew has had no time to read" (rounds: [Round; 6])
    with scenarios, test_tabs {
  set_time_limit(5m)
  play(() => {
    valley = small_valley()
    (crewmate, _) = invited("cy", :crew, valley.medic_1)
    cab = valley.ann.open_tab("/crew")
    for round in rounds {
      if round.news is :crewmate_says(word) {
        say(crewmate, valley.choice(word))
      } else {
        say(crewmate, :free(valley.depot))
        valley.send_medic_1_to_summit()
        if round.news is :is_called_back { valley.call_back_medic_1() }
      }

      news = status_of(valley.ann)
      wait(if round.has_time_to_read { 2s } else { 1s })
      expect cab.title() == "Medic 1 is {news}"
      if round.word is :off_duty and news == "off duty" { continue }  // It has no such button.

      cab.click(button_for(round.word))
      is_saved = round.has_time_to_read or round.word is :busy
      expect status_of(valley.ann) == if is_saved { round.word.status } else { news }
    }
  })
}

// ## A supervisor's change

const refusal =
  "That wasn't saved, because a supervisor has just changed this screen. Check, and try again."

test "a new post's button can't be pressed until there's been time to read it"
    with scenarios, test_tabs {
  play(() => {
    valley = small_valley()
    say(valley.ann, :free(valley.depot))
    cab = valley.ann.open_tab("/crew")
    _ = valley.add_post("Church", [])
    expect becomes_true(1s, () => cab.is_visible("We're free at Church"))
    wait(500ms)
    cab.tap("We're free at Church")
    expect status_of(valley.ann) == "free at Depot" and cab.is_visible(refusal)

    wait(2s)
    cab.tap("We're free at Church")
    expect status_of(valley.ann) == "free at Church" and not cab.is_visible(refusal)
  })
}

test "busy is saved just after a post is added" with scenarios, test_tabs {
  play(() => {
    valley = small_valley()
    say(valley.ann, :free(valley.depot))
    cab = valley.ann.open_tab("/crew")
    _ = valley.add_post("Church", [])
    expect becomes_true(1s, () => cab.is_visible("We're free at Church"))
    wait(500ms)
    cab.tap("We're busy")
    expect status_of(valley.ann) == "busy"
  })
}

test "a press that was waiting for the signal isn't refused for a later change"
    with scenarios, test_tabs {
  play(() => {
    valley = small_valley()
    cab = valley.ann.open_tab("/crew")
    cab.set_network(:offline)
    cab.click("We're on a break")
    wait(2m)
    _ = valley.add_post("Church", [])
    cab.set_network(:ok)
    expect becomes_true(1m, () => status_of(valley.ann) == "on a break")
  })
}

test "a second change starts the wait again, even if it undoes the first"
    with scenarios, test_tabs {
  play(() => {
    valley = small_valley()
    cab = valley.ann.open_tab("/crew")
    _ = valley.add_post("Church", [])
    wait(1s)
    valley.admin.send(Server.posts.remove(Seen.of(valley.admin.send(Server.posts.list())[0])))
    wait(1200ms)
    cab.click("We're free at Depot")
    expect status_of(valley.ann) == "off duty" and cab.is_visible(refusal)
  })
}

test "a crew whose destination is renamed can arrive once there's been time to read it"
    with scenarios, test_tabs {
  play(() => {
    valley = small_valley()
    say(valley.ann, :free(valley.depot))
    valley.send_medic_1_to_summit()
    cab = valley.ann.open_tab("/crew")
    summit = copy valley.admin.send(Server.posts.list())[2].details
    ridge = posts.Details { ..summit, name: "Ridge" }
    _ = valley.admin.send(Server.posts.update(valley.summit, Edit.of(summit, ridge)))
    expect becomes_true(1s, () => cab.is_visible("Move to Ridge"))
    wait(500ms)
    cab.tap("We've arrived at Ridge")
    expect status_of(valley.ann) == "moving to Ridge" and cab.is_visible(refusal)

    wait(2s)
    cab.tap("We've arrived at Ridge")
    expect status_of(valley.ann) == "free at Ridge"
    expect valley.dee.open_tab("/board").has_text(css(".crew.is-free"), "Just moved")
    expect latest_words(valley.dee)[..2]
      == ["Medic 1 arrived at Ridge", "Medic 1 was asked to move from Depot to Summit"]
  })
}

test "the time to read a supervisor's change runs on in a hidden screen" with scenarios, test_tabs {
  play(() => {
    valley = small_valley()
    cab = valley.ann.open_tab("/crew")
    cab.hide()
    _ = valley.add_post("Church", [])
    wait(15s)
    cab.show()
    cab.click("We're free at Church")
    expect status_of(valley.ann) == "free at Church"
  })
}

// Medic 1 is at Depot, which reaches Abbey and not Tarn.
type Change =
  | add_post
  | rename_depot
  | rename_ford
  | remove_ford
  | widen_depot
  | widen_ford
  | add_district
  | rename_abbey
  | rename_tarn
  | remove_abbey
  | add_crew
  | rename_crew
  | transfer_ann
  | promote_ann

const long_name: Name = "Upper Heath and the Reservoir Cottages"

fn make(valley: Fixture, change: Change) {
  admin = valley.admin
  all_districts = admin.send(Server.districts.list())
  (abbey, tarn) = (all_districts[0], all_districts[6])
  [depot, ford, _] = admin.send(Server.posts.list()) else panic("the valley has three posts")
  match change {
    :add_post => _ = valley.add_post("Church", [])
    :rename_depot | :rename_ford => {
      post = if change is :rename_depot { depot } else { ford }
      renamed = posts.Details { ..post.details, name: long_name }
      _ = admin.send(Server.posts.update(post.id, Edit.of(post.details, renamed)))
    }
    :remove_ford => admin.send(Server.posts.remove(Seen.of(ford)))
    :widen_depot | :widen_ford => {
      post = if change is :widen_depot { depot } else { ford }
      wider = posts.Details { ..post.details, districts: all_districts.map(it => it.id) }
      _ = admin.send(Server.posts.update(post.id, Edit.of(post.details, wider)))
    }
    :add_district => _ = admin.send(Server.districts.add(long_name))
    :rename_abbey | :rename_tarn => {
      district = if change is :rename_abbey { abbey } else { tarn }
      _ = admin.send(Server.districts.rename(district.id, Edit.of(district.name, long_name)))
    }
    :remove_abbey => admin.send(Server.districts.remove(Seen.of(abbey)))
    :add_crew => _ = admin.send(Server.crews.add(long_name))
    :rename_crew =>
      _ = admin.send(Server.crews.rename(valley.medic_1, Edit.of(Name("Medic 1"), long_name)))
    :transfer_ann | :promote_ann => {
      ann = copy admin.send(Server.people.list())[0]
      var details = copy ann.details
      if change is :transfer_ann {
        details.crew_id = valley.medic_2
      } else {
        details.role = :dispatcher
      }

      _ = admin.send(Server.people.update(ann.id, Edit.of(ann.details, details)))
    }
  }
}

// The browser says whether a button has moved, so this doesn't share the page's idea of that.
test "any change that moves or renames a button holds up a press, and one that doesn't show never does"
    with scenarios, test_tabs {
  set_time_limit(5m)
  change = Change.all[each(0..Change.all.size)]
  play(() => {
    valley = small_valley()
    say(valley.ann, :free(valley.depot))
    cab = valley.ann.open_tab("/crew")
    cab.resize(360, 800)
    (old_screen, old_labels, old_places) = (cab.screen(), labels(cab), buttons(cab))
    make(valley, change)
    wait(1200ms)
    shows = cab.screen() != old_screen
    has_moved = labels(cab) != old_labels or buttons(cab) != old_places

    cab.tap("We're on a break")
    is_saved = status_of(valley.ann) == "on a break"
    if has_moved { expect not is_saved }
    if not shows { expect is_saved }
    expect cab.is_visible(refusal) != is_saved

    wait(800ms)
    cab.tap("We're on a break")
    expect status_of(valley.ann) == "on a break"
  })
}
