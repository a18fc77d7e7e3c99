// The festival: five days of building, to outscore the fox.
import ./banner { Banner }
import ./calendar { Calendar }
import ./played
import ./restart { Restart }
import ./rules/fox
import ./rules/needs { total_joy }
import ./rules/valley
import ./session
import ./shown
import ./words

// She plays the whole festival to find this out, so the story and the banner share the answer, and
// it's only worked out when the valley changes. It's none away from the festival.
live fox_score = @fox_valley.map(number => fox.play_out(valley.festival(number)).score())
live fox_valley = if played.setup is :festival(number) { some(number) } else { none }

pub view Story(number: Int) {
  to_beat = @fox_score else return

  <section class="note story">
    <p class="eyebrow">
      "Valley {number}"
      if shown.bests.first_where(((other, _)) => other == number) is some((_, best)) {
        " · your best is {best}"
      }
    </p>
    <h2>
      if shown.is_night { "Night" } else { "Day" } " {played.game.day()} of {valley.days}"
    </h2>
    <p>
      "Each night adds the village's joy to your score, ripples earn applause, and guests give gifts. The fox scored "
      <b class="fox-score">{to_beat}</b>
      " with these same tiles."
    </p>
    <dl class="figures">
      <div><dt>"Joy now"</dt><dd>{total_joy(shown.land)}</dd></div>
      <div><dt>"Applause"</dt><dd>{shown.applause}</dd></div>
      <div><dt>"Gifts"</dt><dd>{shown.gifts}</dd></div>
      <div><dt>"Score"</dt><dd>{shown.score}</dd></div>
    </dl>
    <ol class="moons" aria-label="Joy on each night">
      for night in 0..valley.days {
        <li class.risen={night < shown.nights.size}>
          if shown.nights.get(night) is some(joy) { {joy} } else { "·" }
        </li>
      }
    </ol>
    <Calendar/>
    <Restart number={number}/>
  </section>
}

pub view Nightfall(number: Int) {
  to_beat = @fox_score else return
  news = words.visit_told(played.game)

  if shown.is_over {
    <Banner
      title={words.verdict(shown.score, to_beat)}
      detail="You scored {shown.score}, and the fox scored {to_beat}."
      news={news}
    >
      // The focus rests here, and comes back after a question, so that a stray key presses nothing.
      <div
        class="onward"
        role="group"
        aria-label="The festival is over"
        tabindex="-1"
        autofocus={not restart.is_asking_to_leave}
      >
        <button on.click={restart.keep_building()}>"Keep building"</button>
        <button class="primary" on.click={restart.begin(:festival(valley.next_number(number)))}>
          "Next valley"
        </button>
      </div>
    </Banner>
  } else {
    <Banner
      title="Pon poko pon! +{played.game.joy()}"
      detail={words.dance_told(shown.land)}
      news={news}
    >
      <button class="primary" autofocus on.click={session.greet_dawn()}>"Greet the morning"</button>
    </Banner>
  }
}
