// Free building, with every tile to hand and nothing to win.
import icons { Icon }
import ./banner { Banner }
import ./played
import ./restart { Restart }
import ./rules/needs { total_joy }
import ./session
import ./shown
import ./words

pub view Story(number: Int) {
  <section class="note story">
    <p class="eyebrow">"Valley {number}"</p>
    <h2>"Free build"</h2>
    <p>
      if played.setup is :carried(_, _) {
        "This village came from the festival. Build whatever you like, and call the night when you'd like to see a dance."
      } else {
        "Build whatever you like, and call the night when you'd like to see a dance. How long a ripple can you start?"
      }
    </p>
    <dl class="figures">
      <div><dt>"Joy now"</dt><dd>{total_joy(shown.land)}</dd></div>
      <div><dt>"Longest ripple"</dt><dd>{played.game.longest_ripple()}</dd></div>
    </dl>
    <button disabled={played.game.is_night} on.click={session.call_night()}>
      <Icon name={icons.moon}/>"Call the night"
    </button>
    <Restart number={number}/>
  </section>
}

pub view Nightfall() {
  <Banner title="Pon poko pon!" detail={words.dance_told(shown.land)}>
    <button class="primary" autofocus on.click={session.greet_dawn()}>"Greet the morning"</button>
  </Banner>
}
