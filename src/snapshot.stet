// Reads the whole valley out of the store, for coverage.stet to work on.
part snapshot_spec

import extra/text_order
import server/backend { User }
import ./access
import ./coverage { Crew, District, Post, Valley }
import ./saved_spec { Label, is_dispatcher, reaches, saved_crews, saved_districts, saved_report }
import ./state { State }

// Each list is in order of name, which also settles the last tie between two moves.
pub fn valley_of(db: State, user: User, now: Moment) -> Valley {
  claim succeeds == is_dispatcher(user)
  claim if succeeds { mirrors(result, db) and result.now == now }

  access.check_may_dispatch(user)
  Valley(districts_of(db), posts_of(db), crews_of(db, user), db.drives.all().to_map(), now)
}

fn crews_of(db: State, user: User) -> List<Crew> {
  claim if is_dispatcher(user) { succeeds and are_saved_crews(result, db) }

  rows = db.crews.all().to_list()
  crews =
    rows.map(((id, crew)) => Crew { id, name: crew.name, report: access.report(db, user, id) })
  prove crews.map(crew_label) == saved_crews(db)
  crews.sorted_by(crew => text_order.sort_key(crew.name))
}

fn posts_of(db: State) -> List<Post> {
  claim is_permutation(result, saved_posts(db))

  posts = db.posts.all().to_list().map(((id, post)) => Post { id, name: post.name })
  posts.sorted_by(post => text_order.sort_key(post.name))
}

fn districts_of(db: State) -> List<District> {
  claim is_permutation(result.map(district_label), saved_districts(db))
  claim every district in result { has_its_posts(district, db) }

  posts = db.posts.all().to_map()
  rows = db.districts.all().to_list()
  districts = rows.map(((id, row)) => District { id, name: row.name, posts: reaching(posts, id) })
  districts.sorted_by(district => text_order.sort_key(district.name))
}

fn reaching(posts: Map<Text, state.Post>, district_id: Str) -> Set<Text> {
  claim every id: Text {
    result.has(id) == (posts.get(id) is some(post) and post.districts.has(district_id))
  }

  var ids = Set<Text>()
  for id, post in posts {
    if post.districts.has(district_id) { ids.add(id) }
  }

  ids
}
