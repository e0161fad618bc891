// How to play, and why the flights curve.
import widgets/dialog
import widgets/shortcuts
import ./keys

pub view Help(on.close) {
  <dialog.Dialog class="help" aria-label="How to play" on.close={on.close()}>
    <h2 tabindex="-1" autofocus>"How to play"</h2>
    <p>
      "Pick a lunch, set an angle and a speed, and throw. Its owner catches it if it comes inside "
      "her dashed circle, and no faster than her limit. Trees, spokes, towers, the hub and the floor "
      "all stop it. The pale houses and the clouds don't."
    </p>
    <p>"The dots show how a flight begins. They reach further after each miss."</p>
    <p>"Your own lunch is cold. Send it through the orange heat lamp before you catch it."</p>
    <h3>"Why does it swerve?"</h3>
    <p>
      "It doesn't. There's no gravity here, only a floor that goes round every ten and a half "
      "seconds. Once you let go, the parcel coasts in a straight line while the station turns "
      "around it. The beads on its trail are half a second apart in both views. The thin dotted "
      "arc shows where the catcher's hands have been meanwhile."
    </p>
    <p>
      "Your hands are already moving to the right at " <span class="unbroken">"7.5 m/s"</span>
      ". Throw to the right, and the parcel soon runs into the floor. Throw to the left, and you "
      "cancel some of that speed, so it floats."
    </p>
    <h3>"Make your own round"</h3>
    <p>
      "“Make a round” opens your draft. Add up to four lunches, and up to six trees and spokes. Drag "
      "them in the inside view, or pick one and set its figures. If things clash, the page says which."
    </p>
    <p>
      "“Try it” plays the draft. Each lunch that you deliver is ticked, for as long as that throw "
      "would still deliver it. Once they're all ticked, “Share” gives you a link to send."
    </p>
    <p>
      "Sharing again replaces the version that you last shared, if the title is exactly the same and "
      "that version has no stars and no throw in an unfinished go. Otherwise you keep both. A link "
      "that you've sent still opens the version that it was made from."
    </p>
    <h3>"Shared rounds"</h3>
    <p>
      "Opening a link adds its round to the row under the twelve. It keeps its own go and stars, "
      "which don't count toward the 36, and its hints come from its maker's throws. “Remove” drops it."
    </p>
    <h3>"Keys"</h3>
    <shortcuts.Sheet commands={keys.commands}/>
    <footer><button class="primary" on.click={on.close()}>"Back to lunch"</button></footer>
  </dialog.Dialog>
}
