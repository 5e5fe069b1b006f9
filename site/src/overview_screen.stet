// A ballot's first screen.
import ../../src/ballots
import ./ballot_frame { BallotFrame }
import ./building_settings { BuildingSettings }

view OverviewScreen(id: Text) at "/ballots/{id}" in BallotFrame {
  live ballot = await Server.ballots.summary(id)

  if @ballot.allowed.has(:arrange) { <BuildingSettings ballot={@ballot}/> }
}
