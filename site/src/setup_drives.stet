// The drive times' tab of the setup screen.
import calls { Edit }
import editing { Draft }
import fields
import icons { Icon }
import extra/data_table
import widgets/dialog
import ../../share/drive { Drive, Minutes, guess }
import ../../share/standing { Place }
import ../../src/drives { ListedDrive, PostDrives }
import ../../src/posts { ListedPost }
import ./layout { Field }
import ./parts { FormButtons }

pub view DriveList(listed: PostDrives, all_posts: [ListedPost], edit post_id: Text) {
  live picked = all_posts.first_where(post => post.id == @post_id)

  <p role="status">{untimed_words(listed.untimed_pairs)}</p>
  <label class="slim">
    "Drives from"
    <select value={@picked?.id else ""} on.change={@post_id = value}>
      <option value="">"Choose a post"</option>
      for post in all_posts { <option value={post.id}>{post.details.name}</option> }
    </select>
  </label>

  // Until the new post's drives have come, `listed` still has the last one's.
  if @picked is some(post) and post.id == listed.from {
    <DriveTable
      key={post.id}
      from={Place { id: post.id, name: post.details.name }}
      drives={listed.drives}
    />
  }
}

fn untimed_words(pairs: Int) -> Text {
  match pairs {
    0 => "Every pair of posts has a drive time."
    1 => "1 pair of posts has no drive time, and counts as {guess.words()}."
    else => "{pairs.with_commas()} pairs of posts have no drive time, and count as {guess.words()}."
  }
}

data DriveRow { id: Text, name: Text, minutes: Int }

DriveRow is fields.Fields

view DriveTable(from: Place, drives: List<ListedDrive>) {
  live rows = drives.map(it => DriveRow {
    id: it.to.id,
    name: it.to.name,
    minutes: Drive.of(it.time).minutes,
  })

  live columns = [
    data_table.column("name", "To", width: 240),
    data_table.column("minutes", "Drive, either way"),
    data_table.actions_column("Buttons", width: 104),
  ]
  live table = data_table.table(@rows, row => row.id, @columns, is_paged: false)

  <data_table.Table table={@table} label="Drives from {from.name}" empty="There's no other post.">
    view cell(row, field) {
      listed = drives.first_where(it => it.to.id == row.id) else return
      match field {
        "name" => <strong>{row.name}</strong>
        "minutes" => <span class="drive" class.warning={listed.time is none}>
          {Drive.of(listed.time).words()}
        </span>
        else => <DriveButtons from={from} listed={listed}/>
      }
    }
  </data_table.Table>
}

view DriveButtons(from: Place, listed: ListedDrive) {
  var is_editing = false

  <span class="row-buttons">
    <button
      class="ghost icon"
      aria-label="Edit the drive to {listed.to.name}"
      on.click={@is_editing = true}
    >
      <Icon name={icons.pencil}/>
    </button>
    <button
      class="ghost icon"
      aria-label="Clear the drive to {listed.to.name}"
      disabled={listed.time is none}
      on.click={_ = await Server.drives.set(from.id, listed.to.id, Edit.of(listed.time, none))}
    >
      <Icon name={icons.eraser}/>
    </button>
  </span>
  if @is_editing {
    <DriveDialog from={from} listed={listed} on.close={@is_editing = false}/>
  }
}

view DriveDialog(from: Place, listed: ListedDrive, on.close) {
  var draft = Draft<Minutes?>.of(listed.time)

  <dialog.Dialog aria-label="Edit drive time" on.close={on.close()}>
    <form
      edits={edit @draft}
      key={(from.id, listed.to.id)}
      on.submit={
        await Server.drives.set(from.id, listed.to.id, form)
        on.close()
      }
    >
      <h2>"Drive between {from.name} and {listed.to.name}"</h2>
      <Field
        label="Minutes"
        value={edit @draft}
        inputmode="numeric"
        required
        autofocus
        autocomplete="off"
      />
      <FormButtons on.cancel={on.close()}/>
    </form>
  </dialog.Dialog>
}
