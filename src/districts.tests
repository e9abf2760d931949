import server/scenarios { kill, start }
import ./account { signed_in }
import ./main { play }

test "districts are listed by name, and outlast a restart" with scenarios {
  play(() => {
    admin = signed_in("admin")
    _ = admin.send(Server.districts.add("Ward 10"))
    _ = admin.send(Server.districts.add("Ward 9"))
    _ = admin.send(Server.districts.add("abbey"))
    kill()
    start([])
    expect admin.send(Server.districts.list()).map(it => Text(it.name))
      == ["abbey", "Ward 9", "Ward 10"]
  })
}

test "two districts can't share a name, however it's typed" with scenarios {
  play(() => {
    admin = signed_in("admin")
    _ = admin.send(Server.districts.add("Old Town"))
    expect admin.send(Server.districts.add(" old town")) fails e
      and e.message == "There's already a district called Old Town."
  })
}
