// The chair's buttons for correcting the building's name, and for deleting a vote that hasn't
// opened.
import editing { Draft }
import icons { Icon }
import router
import widgets/dialog
import ../../src/ballots { Summary }
import ./layout { Field }

pub view BuildingSettings(ballot: Summary) {
  var is_editing = false

  fn delete() {
    id = ballot.id
    is_sure = await dialog.confirm(
      "Delete the vote for {ballot.building.name}?",
      detail: "Its list of owners and the electrician's quote go with it.",
      accept: "Delete",
      is_destructive: true,
    )

    if not is_sure { return }
    await Server.ballots.delete(id)
    router.replace("/")
  }

  <div class="row">
    <button class="ghost small" on.click={@is_editing = true}>
      <Icon name={icons.pencil}/>
      "Edit the building"
    </button>
    <button class="ghost small" on.click={await delete()}>
      <Icon name={icons.trash_2}/>"Delete this vote"
    </button>
  </div>
  if @is_editing {
    <BuildingDialog key={ballot.id} ballot={ballot} on.close={@is_editing = false}/>
  }
}

view BuildingDialog(ballot: Summary, on.close) {
  var draft = Draft.of(ballot.building)

  <dialog.Dialog aria-label="Edit the building" on.close={on.close()}>
    <form
      edits={edit @draft}
      key={ballot.id}
      on.submit={
        await Server.ballots.rename(ballot.id, form)
        await on.close()
      }
    >
      <h2>"Edit the building"</h2>
      <Field label="Building" value={edit @draft.name} required autofocus/>
      <Field label="Address" value={edit @draft.address}/>
      <footer>
        <button type="button" on.click={on.close()}>"Cancel"</button>
        <button class="primary">"Save"</button>
      </footer>
    </form>
  </dialog.Dialog>
}
