// The forms that invite someone, and that change their name, role and crew.
import editing { Draft }
import widgets/dialog
import ../../src/crews { ListedCrew }
import ../../src/people { Details, Person }
import ../../src/roles { Role }
import ./layout { Field }
import ./parts { FormButtons }

pub table role_label(role: Role) -> Str {
  :waiting    => "No role yet"
  :crew       => "Crew member"
  :dispatcher => "Dispatcher"
  :supervisor => "Supervisor"
}

table role_hint(role: Role) -> Str {
  :waiting    => "They can sign in, and see nothing."
  :crew       => "They report for their own crew, and see no other."
  :dispatcher => "They see the board, and move crews."
  :supervisor => "They can change everything, and can demote or disable you."
}

pub view InviteDialog(all_crews: [ListedCrew], on.close) {
  var draft = Draft<Details>.blank().preset((edit new) => new.role.set(:crew))

  <dialog.Dialog aria-label="Invitation" on.close={on.close()}>
    <form
      edits={edit @draft}
      key={1}
      on.submit={
        await Server.people.invite(form)
        on.close()
      }
    >
      <h2>"Send an invitation"</h2>
      <Field label="Email" name="email" type="email" required autofocus autocomplete="off"/>
      <PersonFields details={edit @draft} all_crews={all_crews}/>
      <FormButtons save="Invite" on.cancel={on.close()}/>
    </form>
  </dialog.Dialog>
}

pub view EditPersonDialog(person: Person, all_crews: [ListedCrew], on.close) {
  var draft = Draft.of(person.details)

  <dialog.Dialog aria-label="Edit person" on.close={on.close()}>
    <form
      edits={edit @draft}
      key={person.id}
      on.submit={
        await Server.people.update(person.id, form)
        on.close()
      }
    >
      <h2>{person.email}</h2>
      <PersonFields details={edit @draft} all_crews={all_crews} is_self={person.is_self}/>
      <FormButtons on.cancel={on.close()}/>
    </form>
  </dialog.Dialog>
}

view PersonFields(edit details: Draft<Details>, all_crews: [ListedCrew], is_self: Bool = false) {
  <Field label="Name" value={edit @details.name} required autocomplete="off"/>
  <div class="stack field">
    <label>
      "Role"
      <select value={edit @details.role} disabled={is_self} aria-describedby="role-hint">
        for role in Role.all key role { <option value={role}>{role_label(role)}</option> }
      </select>
    </label>
    if @details.role.value() is some(role) {
      <small id="role-hint" class="muted">
        if is_self { "Only another supervisor can change your role." } else { {role_hint(role)} }
      </small>
    }
  </div>
  <label>
    "Crew"
    <select value={edit @details.crew_id}>
      <option value="">"None"</option>
      for crew in all_crews { <option value={crew.id}>{crew.name}</option> }
    </select>
  </label>
}
