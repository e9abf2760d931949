// The crews' tab of the setup screen.
import calls
import extra/data_table
import widgets/dialog
import ../../src/crews { ListedCrew }
import ./parts { AddNameForm, Badges, RenameDialog, RowButtons }

pub view CrewList(listed: List<ListedCrew>) {
  live columns = [
    data_table.column("name", "Crew", width: 240),
    data_table.column("members", "Who reports for it", sortable: false),
    data_table.actions_column("Buttons", width: 104),
  ]
  live table = data_table.table(listed, crew => crew.id, @columns, is_paged: false)

  <AddNameForm label="New call sign" on.add={_ = await Server.crews.add(value)}/>
  <data_table.Table
    table={@table}
    label="Crews"
    empty="Add the first crew above, by its call sign."
  >
    view cell(crew, field) {
      match field {
        "name" => <strong>{crew.name}</strong>
        "members" => <Badges names={crew.members} if_none="Nobody yet"/>
        else => <CrewButtons crew={crew}/>
      }
    }
  </data_table.Table>
}

view CrewButtons(crew: ListedCrew) {
  live decision = calls.deciding_on(crew)
  var is_editing = false

  <RowButtons
    name={crew.name}
    on.edit={@is_editing = true}
    on.remove={
      detail = "Its people keep their accounts, but won't be on a crew."
      if await dialog.confirm(
        "Remove {crew.name}?",
        detail,
        accept: "Remove",
        is_destructive: true,
      ) {
        await Server.crews.remove(@decision.seen)
      }
    }
  />
  if @is_editing {
    <RenameDialog
      name={crew.name}
      on.rename={await Server.crews.rename(crew.id, value)}
      on.close={@is_editing = false}
    />
  }
}
