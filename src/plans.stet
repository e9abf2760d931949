// A move as a dispatcher sees it. A request sends the whole plan back, and is refused unless it's
// still true.
part plans_proofs
part plans_spec

import ../share/drive { Drive }
import ../share/standing { Place }
import ./coverage { Change, Cover, Crew, Move, Valley }

// The first five lists have the names of the districts that would change in each way. `expected`
// names the crews on the way to the awaited ones, and `overdue` those on the way to the gained
// ones.
pub data Plan {
  crew_id: Text,
  crew: Text,
  revision: Int,
  from: Place,
  to: Place,
  drive: Drive,
  benefit: Int,
  gained: List<Text>,
  lost: List<Text>,
  interrupted: List<Text>,
  thinned: List<Text>,
  awaited: List<Text>,
  expected: List<Text>,
  overdue: List<Text>,
}

pub fn plan_for(valley: Valley, move: Move) -> Plan {
  claim result.benefit == valley.benefit(move) and result.drive == valley.drive(move)
  claim result.crew_id == valley.crews[move.crew].id and result.to.id == move.to

  crew = valley.crews[move.crew]
  expected = coming_to(valley, move, :awaited).filter(other => other.report.is_expected(valley.now))
  Plan {
    crew_id: crew.id,
    crew: crew.name,
    revision: crew.report.revision,
    from: place(valley, move.from),
    to: place(valley, move.to),
    drive: valley.drive(move),
    benefit: valley.benefit(move),
    gained: names(valley, move, :gained),
    lost: names(valley, move, :lost),
    interrupted: names(valley, move, :interrupted),
    thinned: names(valley, move, :thinned),
    awaited: names(valley, move, :awaited),
    expected: expected.map(other => other.name),
    overdue: coming_to(valley, move, :gained).map(other => other.name),
  }
}

// Every move that one crew could make, however bad, with the best first.
pub fn plans_for_crew(valley: Valley, crew_id: Str) -> List<Plan> {
  crew = valley.crews.find_where(crew => crew.id == crew_id) else return []
  valley.best_first(valley.moves_of(crew)).map(move => plan_for(valley, move))
}

// An earlier plan, which no longer names as expected the crews that have since become overdue.
pub fn Plan.without_overdue_crews(self, valley: Valley) -> Plan {
  overdue = valley.crews.filter(crew => crew.report.is_overdue(valley.now))
  Plan { ..self, expected: @expected.filter(name => not overdue.any(crew => crew.name == name)) }
}

fn names(valley: Valley, move: Move, change: Change) -> List<Text> {
  valley.covers.filter(cover => move.change_to(cover) == change).map(cover => cover.district.name)
}

fn coming_to(valley: Valley, move: Move, change: Change) -> List<Crew> {
  covers = valley.covers.filter(cover => move.change_to(cover) == change)
  valley.crews.filter(crew => covers.any(cover => crew.is_coming_to(cover.district)))
}

fn place(valley: Valley, id: Str) -> Place {
  post = valley.posts.first_where(post => post.id == id) else panic("a move is between two posts")
  Place { id, name: post.name }
}
