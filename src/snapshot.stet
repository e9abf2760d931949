// Reads the whole valley out of the store, for coverage.stet to work on.
import extra/text_order
import server/backend { User }
import ./access
import ./coverage { Crew, District, Post, Valley }
import ./showing
import ./state { State }

// Each list is in order of name, which also settles the last tie between two moves.
pub fn valley_of(db: State, user: User) -> Valley {
  access.check_may_dispatch(user)
  var crews = List<Crew>()
  for id, crew in db.crews.all().to_map() {
    crews.push(Crew { id, name: crew.name, report: access.report(db, user, id) })
  }

  text_order.sort_by(edit crews, crew => crew.name)
  posts = showing.places(db).map(place => Post { id: place.id, name: place.name })
  Valley(districts_of(db), posts, crews)
}

fn districts_of(db: State) -> List<District> {
  posts = db.posts.all().to_map()
  var districts = List<District>()
  for id, district in db.districts.all().to_map() {
    var reached_from = Set<Text>()
    for post_id, post in posts {
      if post.districts.has(id) { reached_from.add(post_id) }
    }

    districts.push(District { id, name: district.name, posts: reached_from })
  }

  text_order.sort_by(edit districts, district => district.name)
  districts
}
