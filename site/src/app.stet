// Catch on the Ring: throw lunches to your neighbors inside a spinning space station.
import icons { Icon }
import widgets/dialog
import widgets/toasts
import widgets/tooltips
import ./choosing
import ./counter
import ./editor
import ./fitting
import ./game
import ./help
import ./homemade
import ./inspector
import ./keys
import ./links
import ./outcome
import ./replay
import ./results
import ./rules/goes { Goes }
import ./rules/progress { Progress }
import ./rules/rounds { rounds }
import ./saving
import ./sharing
import ./sound
import ./stage
import ./steadying

with sound.Speaker = sound.BrowserSpeaker {}
with sharing.Copier = sharing.BrowserCopier {}

// Every note goes through the one function that heeds the sound button.
claim never uses sound.Speaker except [sound.play]

// The twelve's stars and goes change only through the function that no homemade round can reach.
claim never uses Progress.record except [saving.save_among_twelve]
claim never uses Goes.keep except [saving.save_among_twelve]

view Page() {
  var is_help_open = false
  live is_making = game.activity == :making

  <div
    class="page dark"
    style.min-height="{steadying.least_height}px"
    on.keydown={keys.press(event)}
  >
    <header class="masthead">
      <h1>"Catch on the Ring"</h1>
      <RoundPicker/>
      <p class="total">"★ {results.total_stars} / {3 * rounds.size}"</p>
      <SoundButton/>
      <button
        class="icon ghost"
        aria-label="How to play"
        data-tip="How to play"
        on.click={@is_help_open = true}
      >
        <Icon name={icons.circle_question_mark}/>
      </button>
    </header>
    <homemade.Homemade/>
    <main class.making={@is_making} style.--height-taken="{fitting.height_taken}px">
      if @is_making { <editor.Editor/> } else { <counter.Counter/> }
      <stage.Picture viewpoint={:inside}/>
      <stage.Picture viewpoint={:outside}/>
      if @is_making { <inspector.Inspector/> } else { <replay.ReplayBar/> }
    </main>
    <tooltips.Tooltips/>
    <toasts.ToastList/>
    <dialog.ConfirmDialog/>
    <sharing.LinkDialog/>
    if @is_help_open { <help.Help on.close={@is_help_open = false}/> }
  </div>
}

view RoundPicker() {
  <nav class="rounds" aria-label="Rounds">
    for index, round in rounds key index {
      <button
        class="plain"
        aria-label="Round {index + 1}: {round.title}"
        data-tip={round.title}
        aria-current={if game.activity == :playing_twelve(index) { "step" } else { "false" }}
        on.click={choosing.choose_round(index)}
      >
        <span class="number">"{index + 1}"</span>
        <outcome.StarRow stars={results.progress.stars(round.title)}/>
      </button>
    }
  </nav>
}

view SoundButton() {
  live label = if sound.is_muted { "Turn sound on" } else { "Turn sound off" }

  <button class="icon ghost" aria-label={@label} data-tip={@label} on.click={sound.toggle()}>
    if sound.is_muted { <Icon name={icons.volume_x}/> } else { <Icon name={icons.volume_2}/> }
  </button>
}
