// The districts' tab of the setup screen.
import calls
import extra/data_table
import widgets/dialog
import ../../src/districts { ListedDistrict }
import ./parts { AddNameForm, Badges, RenameDialog, RowButtons }

pub view DistrictList(listed: List<ListedDistrict>) {
  live columns = [
    data_table.column("name", "District", width: 240),
    data_table.column("posts", "Reached from", sortable: false),
    data_table.actions_column("Buttons", width: 104),
  ]
  live table = data_table.table(listed, district => district.id, @columns, is_paged: false)

  <AddNameForm label="New district" on.add={_ = await Server.districts.add(value)}/>
  <data_table.Table table={@table} label="Districts" empty="Add the first district above.">
    view cell(district, field) {
      match field {
        "name" => <strong>{district.name}</strong>
        "posts" => <Badges names={district.posts} if_none="No post reaches it"/>
        else => <DistrictButtons district={district}/>
      }
    }
  </data_table.Table>
}

view DistrictButtons(district: ListedDistrict) {
  live decision = calls.deciding_on(district)
  var is_editing = false

  <RowButtons
    name={district.name}
    on.edit={@is_editing = true}
    on.remove={
      detail = "The board will no longer show whether it's covered."
      if await dialog.confirm(
        "Remove {district.name}?",
        detail,
        accept: "Remove",
        is_destructive: true,
      ) {
        await Server.districts.remove(@decision.seen)
      }
    }
  />
  if @is_editing {
    <RenameDialog
      name={district.name}
      on.rename={await Server.districts.rename(district.id, value)}
      on.close={@is_editing = false}
    />
  }
}
