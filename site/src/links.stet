// Opens the round in a link.
import router
import widgets/toasts
import ./choosing
import ./inspector
import ./rules/challenge { Challenge }
import ./shelving

task open_link {
  restart on router.fragment()

  fragment = router.fragment()
  if fragment.is_empty() { return }

  await inspector.leave_field()

  // If it stayed in the address, each reload would choose its round again, even once it's removed.
  router.replace("/")
  if Challenge.from_fragment(fragment) is some(challenge) {
    refuse.stop()
    shelving.add(challenge)
    choosing.choose_shared(challenge.draft.design)
  } else {
    refuse()
  }
}

action refuse() {
  restart if running

  _ = await toasts.show_with_button(
    "That link can't be opened. It's damaged, or its round can't be played. Ask for it again.",
    "OK",
    kind: :error,
    duration: 0s,
  )
}
