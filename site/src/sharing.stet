// The Share button, and the link that it gives.
import browser
import widgets/dialog
import ./results
import ./rules/challenge { Challenge }
import ./shelving
import ./workshop

// The link that's on show, and whether the browser copied it, once it has said.
var link: Text? = none
var is_copied: Bool? = none

// Whether that link's round replaced an earlier version.
var has_replaced = false

pub view ShareButton() {
  live is_ready = workshop.faults.is_empty() and results.ticks.all(is_ticked => is_ticked)

  <button disabled={not @is_ready} on.click={share()}>"Share"</button>
}

fn share() {
  challenge = Challenge.of(workshop.draft) else return
  @has_replaced = shelving.change(it => it.share(challenge))
  @link = "{window.origin}/#{challenge.fragment()}"
  copy_link()
}

action copy_link() {
  restart if running

  @is_copied = none
  match await Copier.write(@link else return) {
    :copied => @is_copied = true
    :refused | :timed_out | :malformed => @is_copied = false
    :canceled => {}
  }
}

// A test's browser always copies, so tests put a clipboard that refuses in its place.
pub port Copier {
  write(text: Str) within forever -> copied | refused
}

pub data BrowserCopier {}

pub BrowserCopier is Copier {
  fn write(self, text: Str) -> Copier.write {
    if await Clipboard.write(text) { :copied } else { :refused }
  }
}

pub view LinkDialog() {
  if @link is some(link) {
    <dialog.Dialog class="link-dialog" aria-label="Share this round" on.close={@link = none}>
      <h2>"Share this round"</h2>
      <p>"The link holds the whole round. Changing your draft later won't change it."</p>
      <label>"Link" <textarea readonly rows="4" value={link}></textarea></label>
      <p role="status">
        match @is_copied {
          some(true) if @has_replaced => "It's been copied, and replaces your earlier version."
          some(true) => "It's been copied, and added to your shared rounds."
          some(false) => "This browser wouldn't copy it, so select it and copy it yourself."
          none => "Copying…"
        }
      </p>
      <footer>
        <button on.click={copy_link()}>"Copy again"</button>
        <button class="primary" autofocus on.click={@link = none}>"Done"</button>
      </footer>
    </dialog.Dialog>
  }
}
