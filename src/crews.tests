import server/scenarios
import ./account { signed_in }
import ./main { play }

test "a crew is renamed, but not to another's name, and then removed" with scenarios {
  play(() => {
    admin = signed_in("admin")
    one = admin.send(Server.crews.add("Medic 1"))
    _ = admin.send(Server.crews.add("Medic 2"))
    expect admin.send(Server.crews.rename(one, Edit.of("Medic 1", "medic 2"))) fails e
      and e.message == "There's already a crew called Medic 2."
    _ = admin.send(Server.crews.rename(one, Edit.of("Medic 1", "MEDIC 1")))
    admin.send(Server.crews.remove(Seen.of(admin.send(Server.crews.list())[1])))
    expect admin.send(Server.crews.list()).map(crew => Text(crew.name)) == ["MEDIC 1"]
  })
}
