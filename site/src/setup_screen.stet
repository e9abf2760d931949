// Where a supervisor lists the districts, the posts, the drives between them and the crews.
import widgets/tabs
import ../../src/crews
import ../../src/districts
import ../../src/drives
import ../../src/posts
import ./layout { Shell }
import ./setup_crews { CrewList }
import ./setup_districts { DistrictList }
import ./setup_drives { DriveList }
import ./setup_posts { PostList }

table Part  | label: Str {
  districts | "Districts"
  posts     | "Posts"
  drives    | "Drive times"
  crews     | "Crews"
}

view SetupScreen(edit part: Part = :districts, edit from: Text = "") at "/setup" in Shell {
  live all_districts = await Server.districts.list()
  live all_posts = await Server.posts.list()
  live drives_from = await Server.drives.list(@from)
  live all_crews = await Server.crews.list()

  <title>"Setup"</title>
  <header>
    <hgroup>
      <h1>"Setup"</h1>
      <p>
        "List the districts, then the standby posts that reach them quickly, and then the crews."
      </p>
    </hgroup>
  </header>
  <tabs.Tabs
    id="setup"
    aria-label="Lists"
    items={Part.all}
    selected={@part}
    on.select={@part = value}
  >
    view label(item) { {item.label} }
  </tabs.Tabs>
  <tabs.Panel id="setup" class="stack">
    match @part {
      :districts => <DistrictList listed={@all_districts}/>
      :posts => <PostList listed={@all_posts} all_districts={@all_districts}/>
      :drives => <DriveList listed={@drives_from} all_posts={@all_posts} post_id={edit @from}/>
      :crews => <CrewList listed={@all_crews}/>
    }
  </tabs.Panel>
}
