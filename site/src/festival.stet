// The festival: five days of building, to outscore the fox.
import ./banner { Banner }
import ./calendar { Calendar }
import ./played
import ./restart { Restart }
import ./rules/fox
import ./rules/needs { total_joy }
import ./rules/play { Setup }
import ./rules/valley
import ./session
import ./shown
import ./words

// She plays the whole festival to find this out, so it's only worked out when the valley changes.
live fox_score = fox.play_out(valley.festival(@valley_number)).score()
live valley_number = if played.setup is :festival(number) { number } else { 1 }
live next_valley = Setup.festival(valley.next_number(@valley_number))

pub view Story() {
  <section class="note story">
    <p class="eyebrow">
      "Valley {@valley_number}"
      if shown.bests.first_where(((number, _)) => number == @valley_number) is some((_, best)) {
        " · your best is {best}"
      }
    </p>
    <h2>
      if shown.is_night { "Night" } else { "Day" } " {played.game.day()} of {valley.days}"
    </h2>
    <p>
      "Each night adds the village's joy to your score, ripples earn applause, and guests give gifts. The fox scored "
      <b class="fox-score">{@fox_score}</b>
      " with these same tiles."
    </p>
    <dl class="figures">
      <div><dt>"Joy now"</dt><dd>{total_joy(shown.land)}</dd></div>
      <div><dt>"Applause"</dt><dd>{shown.applause}</dd></div>
      <div><dt>"Gifts"</dt><dd>{shown.gifts}</dd></div>
      <div><dt>"Score"</dt><dd>{shown.score}</dd></div>
    </dl>
    <ol class="moons" aria-label="Joy on each night">
      for night in 0..valley.days {
        <li class.risen={night < shown.nights.size}>
          if shown.nights.get(night) is some(joy) { {joy} } else { "·" }
        </li>
      }
    </ol>
    <Calendar/>
    <Restart number={@valley_number}/>
  </section>
}

pub view Nightfall() {
  news = words.visit_told(played.game)

  if shown.is_over {
    <Banner
      title={words.verdict(shown.score, @fox_score)}
      detail="You scored {shown.score}, and the fox scored {@fox_score}."
      news={news}
    >
      // The focus rests here, and comes back after a question, so that a stray key presses nothing.
      <div
        class="onward"
        role="group"
        aria-label="The festival is over"
        tabindex="-1"
        autofocus={not restart.begin.running}
      >
        <button on.click={restart.keep_building()}>"Keep building"</button>
        <button class="primary" on.click={restart.begin(@next_valley)}>"Next valley"</button>
      </div>
    </Banner>
  } else {
    <Banner
      title="Pon poko pon! +{played.game.joy()}"
      detail={words.dance_told(shown.land)}
      news={news}
    >
      <button class="primary" autofocus on.click={session.greet_dawn()}>"Greet the morning"</button>
    </Banner>
  }
}
