// The posts' tab of the setup screen.
import calls
import editing { Draft }
import fields
import icons { Icon }
import text_search
import extra/data_table
import widgets/combobox { Option }
import widgets/dialog
import ../../src/districts { ListedDistrict }
import ../../src/posts { Details, ListedPost }
import ./layout { Field }
import ./parts { Badges, FormButtons, RowButtons }

data PostRow { id: Text, name: Text, reaches: List<Text> }

PostRow is fields.Fields

pub view PostList(listed: List<ListedPost>, all_districts: List<ListedDistrict>) {
  live choices = all_districts.map(district => Option { value: district.id, label: district.name })
  live rows = listed.map(post => PostRow {
    id: post.id,
    name: post.details.name,
    reaches: @choices.filter(it => post.details.districts.has(it.value)).map(it => it.label),
  })

  live columns = [
    data_table.column("name", "Post", width: 240),
    data_table.column("reaches", "Reaches quickly", sortable: false),
    data_table.actions_column("Buttons", width: 104),
  ]
  live table = data_table.table(@rows, row => row.id, @columns, is_paged: false)
  var is_adding = false

  <div>
    <button class="primary" on.click={@is_adding = true}>
      <Icon name={icons.plus}/>"Add a post"
    </button>
  </div>
  if @is_adding {
    <NewPostDialog choices={@choices} on.close={@is_adding = false}/>
  }
  <data_table.Table table={@table} label="Posts" empty="A post is a place where a free crew waits.">
    view cell(row, field) {
      match field {
        "name" => <strong>{row.name}</strong>
        "reaches" => <Badges names={row.reaches} if_none="No districts"/>
        else => {
          post = listed.first_where(it => it.id == row.id) else return
          <PostButtons post={post} choices={@choices}/>
        }
      }
    }
  </data_table.Table>
}

view PostButtons(post: ListedPost, choices: [Option]) {
  live decision = calls.deciding_on(post)
  var is_editing = false

  <RowButtons
    name={post.details.name}
    on.edit={@is_editing = true}
    on.remove={
      detail = "Crews will no longer be able to stand by there, and its drive times will go."
      if await dialog.confirm(
        "Remove {post.details.name}?",
        detail,
        accept: "Remove",
        is_destructive: true,
      ) {
        await Server.posts.remove(@decision.seen)
      }
    }
  />
  if @is_editing {
    <EditPostDialog post={post} choices={choices} on.close={@is_editing = false}/>
  }
}

view NewPostDialog(choices: [Option], on.close) {
  var draft = Draft<Details>.blank()

  <dialog.Dialog aria-label="New post" on.close={on.close()}>
    <form
      edits={edit @draft}
      key={1}
      on.submit={
        _ = await Server.posts.add(form)
        on.close()
      }
    >
      <h2>"New post"</h2>
      <PostFields details={edit @draft} choices={choices}/>
      <FormButtons on.cancel={on.close()}/>
    </form>
  </dialog.Dialog>
}

view EditPostDialog(post: ListedPost, choices: [Option], on.close) {
  var draft = Draft.of(post.details)

  <dialog.Dialog aria-label="Edit post" on.close={on.close()}>
    <form
      edits={edit @draft}
      key={post.id}
      on.submit={
        await Server.posts.update(post.id, form)
        on.close()
      }
    >
      <h2>"Edit {post.details.name}"</h2>
      <PostFields details={edit @draft} choices={choices}/>
      <FormButtons on.cancel={on.close()}/>
    </form>
  </dialog.Dialog>
}

view PostFields(edit details: Draft<Details>, choices: [Option]) {
  var search = ""
  live chosen_ids = @details.districts.value() else []

  <Field label="Name" value={edit @details.name} required autofocus autocomplete="off"/>
  <div class="stack field" form-part={edit @details.districts}>
    <label for="reach">"Districts that it reaches quickly"</label>
    <combobox.MultiSelect
      id="reach"
      chosen={choices.filter(it => @chosen_ids.has(it.value))}
      options={choices.filter(it => text_search.contains(it.label, @search))}
      no_options="No more districts match."
      on.search={@search = value}
      on.change={@details.districts.set(value.map(it => it.value))}
    />
  </div>
}
