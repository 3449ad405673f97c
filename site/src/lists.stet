// Which guest list is on the floor, and the one that's kept in this browser.
import browser
import router
import storage
import widgets/toasts
import ./admission { Party }
import ./clock
import ./club
import ./form { Form }
import ./invitation { Invitation }
import ./ropes { Rule }
import ./samples { Sample }

pub type Source = sample(Sample) | own | invited

pub var source = Source.sample(:commutes)

live saved = storage.slot("own-list", Form {})
pub live own_form: Form? = if @saved.value.text.is_blank() { none } else { @saved.value }

// An earlier version of the page may have saved a list or a survey that this one refuses.
pub live own_party = admission.check(@saved.value).party()

task return_to_own_list {
  if not router.fragment().is_empty() { return }
  open_own()
  if @own_form is not none and @own_party is none {
    toasts.show(
      "Your saved list has a line that can't be read. Edit your list to mend it.",
      kind: :warning,
      duration: 0s,
    )
  }
}

task accept_invitation {
  restart on router.fragment()

  if router.fragment().is_empty() { return }
  invited = invitation.unpack(router.fragment()) else {
    toasts.show(
      "That link's guest list can't be read. It may have been cut short.",
      kind: :error,
      duration: 0s,
    )
    return
  }

  for rule in Rule.all { club.set_reach(rule, invited.reaches[Int(rule)]) }
  open(:invited, Party { list: invited.list })
}

pub action copy_link() {
  skip if running

  code = Invitation { list: club.list, reaches: club.reaches }.pack()
  if await Clipboard.write("{page_address()}#{code}") {
    toasts.show("Copied a link to this list and these ropes.", kind: :success)
  } else {
    toasts.show("This browser wouldn't copy the link.", kind: :error)
  }
}

fn page_address() -> Text { window.location.href.cut('#').0 }

// Otherwise a reload would bring back the invitation's list.
fn forget_invitation() {
  if router.fragment().is_empty() { return }
  if Href.on_this_site(router.url.cut('#').0) is some(address) { router.replace(address) }
}

fn open(source: Source, party: Party) {
  if source != :invited { forget_invitation() }
  @source = source
  club.admit(party)
  clock.start_over()
}

pub fn open_sample(sample: Sample) { open(:sample(sample), Party { list: sample.list() }) }

pub fn open_own() {
  if @own_party is some(party) { open(:own, party) }
}

pub fn open_question(index: Int) {
  club.ask(index)
  clock.start_over()
}

// Returns false, and changes nothing, if the form can't be read.
pub fn save_and_open(form: Form) -> Bool {
  party = admission.check(form).party() else return false
  @saved.set(form)
  open(:own, party)
  true
}
