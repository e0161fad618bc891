// The numbered list of a flight's contacts so far, which goes under each view.
import ./drawing/markers { marker_color }
import ./prose { Prose }
import ./rules/course { seconds_at }
import ./rules/playback { Playback }
import ./wording

pub view Contacts(shown: Playback) {
  <ol class="contacts" aria-label="Contacts">
    for index, contact in shown.contacts() key index {
      <li>
        <span class="marker" style.background-color={marker_color(contact.event)}>
          "{index + 1}"
        </span>
        <span class="what"><Prose text={wording.event(shown.attempt.flight, contact.event)}/></span>
        <span class="when">{wording.time(seconds_at(contact.instant))}</span>
      </li>
    }
  </ol>
}
