// The five travelers. They share a body and a face, and each has its own robe, hat and luggage.
// The luggage is on the left, where no bubble covers it.
import ../rules/guests { Traveler }

pub type Mood = hopeful | pleased | disappointed

pub view Wayfarer(traveler: Traveler, mood: Mood) {
  <g class="traveler {traveler.name} {mood.name}">
    if mood == :pleased { <circle class="aura" cy="-30" r="39"/> }
    // A disappointed traveler sits down.
    <g transform="translate(0 {if mood == :disappointed { 11 } else { 0 }})">
      <Luggage traveler={traveler}/>
      <Body mood={mood}/>
      <g transform="translate(0 -42) rotate({if mood == :disappointed { -10 } else { 0 }})">
        <ellipse class="skin" rx="15" ry="13.5"/>
        <Face mood={mood}/>
        <Hat traveler={traveler}/>
      </g>
    </g>
    if mood == :pleased {
      <path class="crimson heart" d="M29-1C12-12 22-25 29-16C36-25 46-12 29-1Z"/>
    }
  </g>
}

table sleeves(mood: Mood) -> Str {
  :hopeful      => "M-9-31Q-22-27-23-12H-11ZM9-31Q22-27 23-12H11Z"
  :pleased      => "M-9-31L-24-42Q-32-26-12-18ZM9-31L24-42Q32-26 12-18Z"
  :disappointed => "M-9-31Q-20-28-19-15H-9ZM9-31Q20-28 19-15H9Z"
}

view Body(mood: Mood) {
  <path class="robe" d={sleeves(mood)}/>
  if mood == :disappointed {
    <path class="robe" d="M-10-32H10L13-19Q26-16 23-7H-23Q-26-16-13-19Z"/>
    <path class="line thin" d="M-13-16Q0-10 13-16M0-13v6"/>
  } else {
    <path class="timber" d="M-12 4v-6h9v6ZM12 4v-6H3v6Z"/>
    <path class="robe" d="M-10-32H10L15-1H-15Z"/>
    <path class="brass" d="M-12-19H12l1 6H-13Z"/>
  }
  <path class="line thin" d="M-6-29L2-20M6-29L0-22"/>
}

view Face(mood: Mood) {
  match mood {
    :hopeful => {
      <path class="line pupils" d="M-6 1v.5M6 1v.5"/>
      <path class="line thin" d="M-2 7.5h4"/>
    }
    :pleased => {
      <path class="line" d="M-9 2q3-5 6 0M3 2q3-5 6 0"/>
      <path class="crimson thin" d="M-5 5.5H5Q0 15-5 5.5Z"/>
    }
    :disappointed => {
      <path class="line" d="M-9 2q4 1 6-2M9 2q-4 1-6-2M-3.5 9q3.5-4 7 0"/>
      <path class="spring thin" d="M10 4q5 8 0 8t0-8Z"/>
    }
  }
}

view Hat(traveler: Traveler) {
  match traveler {
    :pilgrim => {
      <path class="straw" d="M-25-6L0-25L25-6Q0-2-25-6Z"/>
      <path class="line thin faint" d="M-11-5L0-25L11-5"/>
    }
    :peddler => {
      <path class="lacquer" d="M-14-7Q-12-17-3-17V-24H3V-17Q12-17 14-7Z"/>
      <path class="plaster" d="M-15-10H15l8-4-1 11-7-2H-15Z"/>
    }
    :minstrel => {
      <path class="line rail" d="M-14-24L14-18"/>
      <circle class="lacquer" cy="-19" r="7"/>
      <path class="lacquer" d="M-15 4Q-20-16 0-16T15 4Q11-5 0-8Q-11-5-15 4Z"/>
    }
    :poet => {
      <path class="eye thin" d="M-6 12H6L0 23Z"/>
      <path class="lacquer" d="M-13-7Q-12-27 2-28Q13-27 9-18L13-7Z"/>
    }
    :fisher => {
      <path class="vermilion" d="M-15-3Q-16-19 0-19T15-5l8 3-5 6-4-8Q0-9-15-3Z"/>
      <path class="line daisies" d="M-7-12h.1M1-14h.1M8-11h.1"/>
    }
  }
}

view Luggage(traveler: Traveler) {
  match traveler {
    // A staff with a bell.
    :pilgrim => {
      <path class="timber" d="M-32-4V-56h4V-4Z"/>
      <circle class="brass" cx="-30" cy="-59" r="6"/>
    }
    // A chest of wares.
    :peddler => {
      <rect class="straw" x="-35" y="-56" width="30" height="44" rx="2"/>
      <path class="line thin" d="M-35-42h30M-35-28h30M-28-49h5M-28-35h5M-30-20h4"/>
      <rect class="leaf" x="-33" y="-65" width="20" height="9" rx="4"/>
    }
    // A lute.
    :minstrel => {
      <path class="timber" d="M-30-28l-3-33h6l2 33Z"/>
      <path class="straw" d="M-28-38C-43-16-38-6-27-6S-12-17-28-38Z"/>
      <path class="line thin" d="M-27-13l-1-22M-31-13h8M-37-56h14"/>
    }
    // A scroll on a pole.
    :poet => {
      <path class="line" d="M-20-5V-64H-38"/>
      <path class="plaster" d="M-37-62h14v38h-14Z"/>
      <path class="line thin" d="M-33-56h6l-5 6M-33-45q7 0 3 6M-30-35v6"/>
    }
    // A rod, with the day's catch.
    :fisher => {
      <path class="line" d="M-17-10Q-16-52-32-66v20"/>
      <path class="spring" d="M-32-47q11 10 2 21l5 7h-14l5-7q-9-11 2-21Z"/>
      <path class="line" d="M-32-40h.1"/>
    }
  }
}
