// The table of owners, and the chair's form for adding one.
import icons { Icon }
import extra/data_table
import ../../src/ballots { Summary }
import ../../src/roll { ListedOwner }
import ./layout { Field }

pub view OwnerTable(ballot: Summary, owners: List<ListedOwner>) {
  live columns = columns_for(ballot)
  live table = data_table.table(owners, owner => "{owner.number}", @columns, is_paged: false)

  <data_table.Table table={@table} label="Owners" empty="No owners are listed yet.">
    view cell(owner, field) {
      if field == "actions" and owner.email is some(email) {
        <button
          class="ghost icon small"
          aria-label="Remove {owner.name}"
          on.click={await Server.roll.remove_owner(ballot.id, email)}
        >
          <Icon name={icons.x}/>
        </button>
      } else if field == "has_voted" {
        if owner.has_voted == true {
          <span class="status success">"Voted"</span>
        } else {
          <span class="status">"Hasn't voted"</span>
        }
      } else {
        "{@table.cell_text(owner, field)}"
      }
    }
  </data_table.Table>
}

fn columns_for(ballot: Summary) -> List<data_table.Column> {
  var columns: List<data_table.Column> = [
    data_table.column("name", "Owner"), data_table.column("lot", "Lot"),
  ]
  if ballot.allowed.has(:see_roll) {
    columns.push(data_table.column("email", "Email", cell_class: "email-cell"))
  }

  if ballot.allowed.has(:see_roll) and ballot.stage.has_opened() {
    columns.push(data_table.column("has_voted", "Vote"))
  }

  if ballot.allowed.has(:arrange) { columns.push(data_table.actions_column("Remove")) }
  columns
}

pub view NewOwnerForm(id: Text) {
  <form
    class="card"
    on.submit={
      await Server.roll.add_owner(id, form)
      form.reset()
      Window.focus("owner-name")
    }
  >
    <hgroup>
      <h3>"Add an owner"</h3>
      <p>"They sign in with this address, so check it. If you own a lot, add yourself too."</p>
    </hgroup>
    <div class="owner-fields">
      <Field label="Their name" id="owner-name" name="name" required autocomplete="off"/>
      <Field label="Lot or unit" name="lot" placeholder="Unit 1" required autocomplete="off"/>
      <Field label="Their email" name="email" type="email" required autocomplete="off"/>
    </div>
    <footer><button><Icon name={icons.user_plus}/>"Add owner"</button></footer>
  </form>
}
