// Who takes part in a ballot. The chair changes that here until voting opens.
import avatar { Avatar }
import calls
import widgets/dialog
import ../../share/ballot { Contact }
import ../../src/ballots { Summary }
import ../../src/roll
import ./ballot_frame { BallotFrame }
import ./layout { Field }
import ./owner_list { NewOwnerForm, OwnerTable }

view RollScreen(id: Text) at "/ballots/{id}/people" in BallotFrame {
  live ballot = await Server.ballots.summary(id)
  live owners = await Server.roll.owners(id)

  <div class="with-aside">
    <section class="stack">
      <hgroup>
        <h2>{@ballot.owner_count.with_noun("owner", "owners")}</h2>
        <p>"Each owner has one vote at every question. The list is fixed once voting opens."</p>
      </hgroup>
      if @owners is some(listed) {
        <OwnerTable ballot={@ballot} owners={listed}/>
      } else {
        <p class="empty">"Only the chair and the owners can see who the owners are."</p>
      }
      if @ballot.allowed.has(:arrange) { <NewOwnerForm id={id}/> }
    </section>
    <aside class="stack">
      <ElectricianCard ballot={@ballot}/>
      <div class="card stack"><h3>"Chair"</h3><ContactLine contact={@ballot.chair}/></div>
    </aside>
  </div>
}

view ContactLine(contact: Contact) {
  <div class="contact">
    <Avatar name={contact.name}/>
    <div><strong>{contact.name}</strong><small class="muted">{contact.email}</small></div>
  </div>
}

view ElectricianCard(ballot: Summary) {
  live decision = calls.deciding_on(ballot.electrician)
  var is_choosing = false

  <div class="card stack">
    <h3>"Electrician"</h3>
    if ballot.electrician is some(electrician) {
      <ContactLine contact={electrician}/>
    } else {
      <p class="muted">"Nobody has been asked to quote yet."</p>
    }
    if ballot.allowed.has(:arrange) {
      <button class.primary={ballot.electrician is none} on.click={@is_choosing = true}>
        if ballot.electrician is none { "Ask an electrician" } else { "Change the electrician" }
      </button>
    }
  </div>
  if @is_choosing {
    <dialog.Dialog aria-label="Choose the electrician" on.close={@is_choosing = false}>
      <form
        on.submit={
          await Server.roll.appoint(ballot.id, @decision.seen, form)
          @is_choosing = false
        }
      >
        <h2>"Who is quoting?"</h2>
        if ballot.electrician is some(current) {
          <p class="alert warning">
            "Choosing someone else deletes the quote from {current.name}."
          </p>
        }
        <Field label="Electrician's name" name="name" required autocomplete="off" autofocus/>
        <Field label="Electrician's email" name="email" type="email" required autocomplete="off"/>
        <footer>
          <button type="button" on.click={@is_choosing = false}>"Cancel"</button>
          <button class="primary">"Ask them to quote"</button>
        </footer>
      </form>
    </dialog.Dialog>
  }
}
