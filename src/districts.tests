import test_tabs { css }
import server/scenarios { kill, start }
import ./account { signed_in }
import ./main { play }

test "districts are listed by name, and outlast a restart" with scenarios {
  play(() => {
    admin = signed_in("admin")
    _ = admin.send(Server.districts.add("Ward 10"))
    _ = admin.send(Server.districts.add("Ward 9"))
    _ = admin.send(Server.districts.add("abbey"))
    kill()
    start([])
    expect admin.send(Server.districts.list()).map(it => Text(it.name))
      == ["abbey", "Ward 9", "Ward 10"]
  })
}

test "two districts can't share a name, however it's typed" with scenarios {
  play(() => {
    admin = signed_in("admin")
    _ = admin.send(Server.districts.add("Old Town"))
    expect admin.send(Server.districts.add(" old town")) fails e
      and e.message == "There's already a district called Old Town."
  })
}

test "a supervisor adds, renames and removes a district" with scenarios, test_tabs {
  play(() => {
    tab = signed_in("admin").open_tab("/setup")
    expect tab.is_visible("Add the first district above.")
    for name in ["Mill", "Abbey", "mill"] {
      tab.type("New district", name)
      tab.click("Add")
    }

    expect tab.is_visible("There's already a district called Mill.")
    tab.click("Edit Mill")
    tab.type("Name", "Old Mill")
    tab.click("Save")
    expect tab.texts(css("td strong")) == ["Abbey", "Old Mill"]
    expect tab.texts(css("td .badge")) == ["No post reaches it", "No post reaches it"]
    tab.click("Remove Abbey")
    tab.click("Remove")
    expect tab.texts(css("td strong")) == ["Old Mill"]
  })
}
