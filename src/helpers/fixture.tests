// The valley that most scenes begin with. Its posts reach these districts, and none reaches Tarn:
//
//     Depot    Abbey Bridge
//     Ford           Bridge Cross
//     Summit                      Dale Edge Fell
import calls { Edit, Seen }
import server/scenarios { TestClient, wait }
import ../../share/drive { Minutes }
import ../../share/standing { ShownCrew }
import ../account { signed_in }
import ../crews
import ../districts
import ../drives
import ../moves
import ../people { invited }
import ../posts { Details }
import ../reports
import ../reports { Choice }

// Ann is on Medic 1 and Bo is on Medic 2, which both start off duty. Dee is a dispatcher.
pub data Fixture {
  admin: TestClient,
  dee: TestClient,
  ann: TestClient,
  bo: TestClient,
  medic_1: Text,
  medic_2: Text,
  depot: Text,
  ford: Text,
  summit: Text,
}

pub fn small_valley() -> Fixture {
  admin = signed_in("admin")
  names: List<districts.Name> = ["Abbey", "Bridge", "Cross", "Dale", "Edge", "Fell", "Tarn"]
  ids = names.map(name => admin.send(Server.districts.add(name)))
  medic_1 = admin.send(Server.crews.add("Medic 1"))
  medic_2 = admin.send(Server.crews.add("Medic 2"))
  Fixture {
    admin,
    dee: invited("dee", :dispatcher).0,
    ann: invited("ann", :crew, medic_1).0,
    bo: invited("bo", :crew, medic_2).0,
    medic_1,
    medic_2,
    depot: admin.send(Server.posts.add(Details { name: "Depot", districts: ids[0..2] })),
    ford: admin.send(Server.posts.add(Details { name: "Ford", districts: ids[1..3] })),
    summit: admin.send(Server.posts.add(Details { name: "Summit", districts: ids[3..6] })),
  }
}

// The same, with every drive time set.
pub fn timed_valley() -> Fixture {
  valley = small_valley()
  valley.set_drive(valley.depot, valley.ford, 6)
  valley.set_drive(valley.ford, valley.summit, 8)
  valley.set_drive(valley.depot, valley.summit, 12)
  valley
}

// Both crews are free at Depot, so they cover Abbey and Bridge.
pub fn both_at_depot() -> Fixture {
  valley = small_valley()
  for member in [valley.ann, valley.bo] { say(member, :free(valley.depot)) }
  valley
}

// A scene starts just after 9:00.
pub fn wait_until(minute: Int) { wait(Clock.now().round_down(1h) + minute * 1m - Clock.now()) }

pub fn Fixture.set_drive(self, from: Text, to: Text, time: Minutes?) {
  listed = @admin.send(Server.drives.list(from)).drives.first_where(it => it.to.id == to)
  _ = @admin.send(Server.drives.set(from, to, Edit.of(listed?.time, time)))
}

pub fn crew_of(member: TestClient) -> ShownCrew {
  (member.send(Server.reports.own_crew()) else panic("they aren't on a crew")).crew
}

pub fn status_of(member: TestClient) -> Text { crew_of(member).standing.words() }

// Reports from a screen that's up to date.
pub fn say(member: TestClient, choice: Choice) {
  crew = crew_of(member)
  member.send(Server.reports.set_status(crew.id, crew.revision, choice))
}

pub fn Fixture.add_post(self, name: districts.Name, reaches: [Str]) -> Text {
  reached = @admin.send(Server.districts.list()).filter(district => reaches.has(district.name))
  @admin.send(Server.posts.add(Details { name, districts: reached.map(district => district.id) }))
}

// Adds posts that reach nothing until there are this many. Summit is still the last.
pub fn Fixture.fill_posts(self, count: Int) {
  for number in 3..count { _ = @add_post(districts.Name("Post {number}"), []) }
}

// Adds a post that takes the most room on a phone, by its name and by those of its 20 districts.
pub fn Fixture.add_wordy_post(self) -> Text {
  names = List.filled_by(20, i => districts.Name("Upper Heath and the Reservoir Cottage {i}"))
  ids = names.map(name => @admin.send(Server.districts.add(name)))
  @admin.send(Server.posts.add(Details { name: wordy_name, districts: ids }))
}

pub const wordy_name: districts.Name = "MOORWOOD MEMORIAL AMBULANCE HEADQUARTERS"

pub fn Fixture.send(self, crew_id: Text, to: Str) {
  plans = @dee.send(Server.moves.options(crew_id))
  plan = plans.first_where(plan => plan.to.id == to) else panic("it isn't free elsewhere")
  @dee.send(Server.moves.request(Seen.of(plan)))
}

pub fn Fixture.send_medic_1_to_summit(self) { @send(@medic_1, @summit) }

pub fn Fixture.call_back_medic_1(self) {
  @dee.send(Server.moves.call_back(@medic_1, crew_of(@ann).revision))
}

// Adds Medic 3, Medic 4 and so on, each with one person, and returns that person.
pub fn Fixture.add_crew(self, number: Int) -> TestClient {
  crew_id = @admin.send(Server.crews.add(crews.Name("Medic {number}")))
  invited("medic-{number}", :crew, crew_id).0
}

// What a generated test has a crew say, and the status that it then has.
pub table Word | status: Str {
  depot        | "free at Depot"
  ford         | "free at Ford"
  busy         | "busy"
  on_break     | "on a break"
  off_duty     | "off duty"
}

pub fn Fixture.choice(self, word: Word) -> Choice {
  match word {
    :depot => :free(@depot)
    :ford => :free(@ford)
    :busy => :busy
    :on_break => :on_break
    :off_duty => :off_duty
  }
}
