// How a saved row may change. `State.rules` asks these about every row that a change touches. `was`
// is none for a row that's being added, and `now` for one that's being removed. `caller` is the
// email address of whoever is making the change.
import ../share/ballot { Ballot }

pub fn is_arranged_by_chair(was: Ballot?, now: Ballot?, caller: Text?) -> Bool {
  before = was else return true
  caller == before.chair.email or (now is some(after) and has_same_people(before, after))
}

fn has_same_people(before: Ballot, after: Ballot) -> Bool {
  after.building == before.building
    and after.chair == before.chair
    and after.electrician == before.electrician
    and after.owners == before.owners
}
