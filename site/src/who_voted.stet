// Which lots took part in a round, for the minutes.
import ../../src/roll { ListedOwner }

// Draw this only for the chair. Nobody else is sent whether the other owners voted.
pub view WhoVoted(owners: List<ListedOwner>) {
  <section class="stack who-voted">
    <hgroup>
      <h2>"Who voted"</h2>
      <p>"Only you, as the chair, see these lists."</p>
    </hgroup>
    <LotList title="Voted" owners={owners.filter(it => it.has_voted == true)}/>
    <LotList title="Didn't vote" owners={owners.filter(it => it.has_voted == false)}/>
  </section>
}

view LotList(title: Str, owners: List<ListedOwner>) {
  <div class="lot-list">
    <h3>"{title} ({owners.size})"</h3>
    if owners.is_empty() {
      <p class="muted">"Nobody"</p>
    } else {
      <ul>
        for owner in owners key owner.number {
          <li>"{owner.lot} ({owner.name})"</li>
        }
      </ul>
    }
  </div>
}
