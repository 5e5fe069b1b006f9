// A result's link to its next round, or else the chair's buttons for starting one.
import router
import widgets/dialog
import ../../share/agenda { Agenda }
import ../../share/runoff { runoff_of }
import ../../share/tally { Tally }
import ../../src/ballots { Summary }
import ../../src/roll { ListedOwner }
import ./opening_dialogs { RunoffDialog }

pub view NextRound(
  ballot: Summary,
  tally: Tally,
  prompt: Str,
  owners: List<ListedOwner>?,
  next_round: Text?,
  may_start: Bool,
) {
  var runoff_offer: Agenda? = none

  action start_round() {
    skip if running

    is_sure = await dialog.confirm(
      "Start another round?",
      detail: "This result stays on record. The new round has the same people, and the electrician is asked to quote again.",
      accept: "Start it",
    )

    if not is_sure { return }
    next_id = await Server.ballots.run_again(ballot.id)
    router.push("/ballots/{next_id}")
  }

  // Another tab may start the round while the chair is being asked. The button stays until they've
  // answered, since its question would go with it.
  if next_round is some(next_id) and not start_round.running {
    <div class="row next-round">
      <p class="muted">"The chair has started another round."</p>
      <a class="button" href="/ballots/{next_id}">"Go to round {ballot.round + 1}"</a>
    </div>
  } else if may_start and ballot.allowed.has(:run_again) {
    <div class="row next-round">
      <p class="muted">{prompt}</p>
      if runoff_of(tally, ballot.round) is some(runoff) {
        <button class="primary" on.click={@runoff_offer = Agenda { ..tally.agenda, runoff }}>
          "Hold a runoff"
        </button>
      }
      <button aria-busy={start_round.running} on.click={start_round()}>
        "Start another round"
      </button>
    </div>
  }
  if @runoff_offer is some(agenda) and owners is some(listed) {
    <RunoffDialog id={ballot.id} agenda={agenda} owners={listed} on.close={@runoff_offer = none}/>
  }
}
