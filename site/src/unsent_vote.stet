// The answers that an owner hasn't sent. They last while the owner moves among a ballot's tabs, and
// aren't kept on the device, which a household may share.
import router
import ../../share/outcome { Paper }

var unsent = Map<Text, Paper>()  // by ballot id
live shown_ballot = router.segments().get(1)

// Answers that were left behind could later be taken for the vote that was sent.
task forget_on_leaving {
  restart on @shown_ballot

  @unsent.retain((id, _) => @shown_ballot == id)
}

// `saved` is the paper that the server has, if any.
pub fn current_paper(id: Str, saved: Paper?) -> Paper { @unsent.get(id) else saved else Map() }

pub fn has_unsent(id: Str, saved: Paper?) -> Bool { current_paper(id, saved) != (saved else Map()) }

pub fn choose(id: Text, saved: Paper?, question_id: Int, answer_id: Int) {
  @unsent.get_or_insert(id, saved else Map())[question_id] = answer_id
}

pub fn forget(id: Str) { _ = @unsent.swap_remove(id) }

// Each of a ballot's tabs draws this while `has_unsent`.
pub view UnsentWarning() {
  task ask {
    await router.ask_before_leaving("You haven't sent your vote yet. Leave without it?")
  }

  <p class="alert warning">"You have answers that you haven't sent, so they don't count yet."</p>
}

// A link to another of the ballot's tabs. Nothing is lost on the way, so it doesn't ask.
pub view TabLink(href: Href, children: view(), ...a) {
  <a
    href={href}
    on.click={
      if event.ctrl or event.meta or event.shift { return }
      event.prevent_default()
      router.push(href)
    }
    ...
  >
    children()
  </a>
}
