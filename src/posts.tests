import test_tabs { css, role }
import server/scenarios { TestClient }
import ./account { signed_in }
import ./districts
import ./main { play }

fn first_post(admin: TestClient) -> ListedPost { copy admin.send(Server.posts.list())[0] }

test "a post reaches each district once, and none that has been removed" with scenarios {
  play(() => {
    admin = signed_in("admin")
    mill = admin.send(Server.districts.add("Mill"))
    _ = admin.send(Server.posts.add(Details { name: "Depot", districts: [mill, mill, "gone"] }))
    expect first_post(admin).details.districts == [mill]
    admin.send(Server.districts.remove(Seen.of(admin.send(Server.districts.list())[0])))
    expect first_post(admin).details.districts.is_empty()
  })
}

test "a supervisor's old screen can't undo or remove another's change to a post" with scenarios {
  play(() => {
    admin = signed_in("admin")
    mill = admin.send(Server.districts.add("Mill"))
    id = admin.send(Server.posts.add(Details { name: "Depot", districts: [] }))
    seen = first_post(admin)
    wider = Details { name: "Depot", districts: [mill] }
    _ = admin.send(Server.posts.update(id, Edit.of(seen.details, wider)))

    renaming = Edit.of(seen.details, Details { name: "Yard", districts: [] })
    expect admin.send(Server.posts.update(id, renaming)) fails e and e.message.contains("changed")
    expect admin.send(Server.posts.remove(Seen.of(seen))) fails e and e.message.contains("changed")
    expect first_post(admin).details == wider

    admin.send(Server.posts.remove(Seen.of(first_post(admin))))
    expect admin.send(Server.posts.update(id, renaming)) fails e
      and e.message == "That post has been removed."
  })
}

test "two posts can't share a name" with scenarios {
  play(() => {
    admin = signed_in("admin")
    _ = admin.send(Server.posts.add(Details { name: "Depot", districts: [] }))
    expect admin.send(Server.posts.add(Details { name: "DEPOT", districts: [] })) fails e
      and e.message == "There's already a post called Depot."
  })
}

test "a supervisor chooses the districts that a post reaches" with scenarios, test_tabs {
  play(() => {
    admin = signed_in("admin")
    for name in ["Mill", "Abbey", "Weir"] { _ = admin.send(Server.districts.add(Name(name))) }
    tab = admin.open_tab("/setup?part=posts")
    tab.click("Add a post")
    tab.type("Name", "Depot")
    for name in ["Weir", "Abbey"] {
      tab.type("Districts that it reaches quickly", name)
      tab.click(role(:option, name))
    }

    tab.click("Save")
    expect tab.texts(css("td .badge")) == ["Abbey", "Weir"]

    tab.click("Edit Depot")
    tab.click("Remove: Abbey")
    tab.click("Save")
    tab.click(role(:tab, "Districts"))
    expect tab.texts(css("td .badge")) == ["No post reaches it", "No post reaches it", "Depot"]

    tab.click(role(:tab, "Posts"))
    tab.click("Remove Depot")
    tab.click("Remove")
    expect admin.send(Server.posts.list()).is_empty()
  })
}
