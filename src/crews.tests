import test_tabs { css }
import server/scenarios
import ./account { signed_in }
import ./main { play }

test "a crew is renamed, but not to another's name, and then removed" with scenarios {
  play(() => {
    admin = signed_in("admin")
    one = admin.send(Server.crews.add("Medic 1"))
    _ = admin.send(Server.crews.add("Medic 2"))
    expect admin.send(Server.crews.rename(one, Edit.of("Medic 1", "medic 2"))) fails e
      and e.message == "There's already a crew called Medic 2."
    _ = admin.send(Server.crews.rename(one, Edit.of("Medic 1", "MEDIC 1")))
    admin.send(Server.crews.remove(Seen.of(admin.send(Server.crews.list())[1])))
    expect admin.send(Server.crews.list()).map(crew => Text(crew.name)) == ["MEDIC 1"]
  })
}

test "a supervisor adds, renames and removes a crew on the page" with scenarios, test_tabs {
  play(() => {
    tab = signed_in("admin").open_tab("/setup?part=crews")
    tab.type("New call sign", "Medic 1")
    tab.click("Add")
    tab.click("Edit Medic 1")
    tab.type("Name", "Rescue 1")
    tab.click("Save")
    expect tab.texts(css("td strong")) == ["Rescue 1"]
    tab.click("Remove Rescue 1")
    tab.click("Remove")
    expect tab.count(css("td strong")) == 0
  })
}

test "a second space doesn't make a second call sign" with scenarios {
  play(() => {
    admin = signed_in("admin")
    _ = admin.send(Server.crews.add("Medic 1"))
    expect admin.send(Server.crews.add("Medic  1")) fails e
      and e.message == "There's already a crew called Medic 1."
  })
}
