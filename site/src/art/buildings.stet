// The six forms. Each stands on the origin, within 40 units either side and 66 above. The classes
// are paints, which styles/paint.css mixes.
import ../rules/forms { Form }

pub view Building(form: Form) {
  match form {
    :house => <House/>
    :kettle => <Kettle/>
    :well => <Well/>
    :bridge => <Bridge/>
    :lantern => <Lantern/>
    :shrine => <Shrine/>
  }
}

view House() {
  <path class="plaster" d="M-27 3V-26H27V3Z"/>
  <path class="timber" d="M-27 3V-4H27V3ZM-6 3V-19H6V3Z"/>
  <path class="window" d="M-22-18h11v10h-11ZM11-18h11v10H11Z"/>
  <path class="line thin" d="M-16.5-18v10M16.5-18v10M-22-13h11M11-13h11"/>
  <path class="straw" d="M-37-21Q-24-36-17-57H17Q24-36 37-21Q0-15-37-21Z"/>
  <path
    class="line thin faint"
    d="M-24-24l6-13M-12-23l3-10M0-23v-8M12-23l-3-10M24-24l-6-13M-11-43l2-8M11-43l-2-8"
  />
  <rect class="timber" x="-21" y="-62" width="42" height="8" rx="3"/>
}

view Kettle() {
  <path class="steam" d="M-36-46q-5-5 0-9t0-9"/>
  <path class="line handle" d="M-19-36C-24-68 26-68 21-36"/>
  <path class="timber" d="M-17-2l-3 6h8l2-5ZM19-2l3 6h-8l-2-5Z"/>
  <path class="iron" d="M-24-12Q-34-16-34-30l-5-8 9-1q2 10 9 10Z"/>
  <path class="iron" d="M-14-41H16C34-33 35-8 19 0H-17C-33-8-32-33-14-41Z"/>
  <path class="line studs" d="M-20-29Q1-22 23-29M-23-21Q1-14 26-21"/>
  <path class="brass" d="M-15-40Q1-52 17-40Q1-35-15-40Z"/>
  <circle class="brass" cx="1" cy="-49" r="4"/>
}

view Well() {
  <path class="timber" d="M-25-14V-50h6V-14ZM19-14V-50h6V-14Z"/>
  <path class="stone" d="M-27-20V-4Q0 12 27-4V-20Z"/>
  <path class="line thin faint" d="M-27-12Q0 3 27-12M-15-7v8M1-4v8M16-7v8M-8-13v8M9-13v8"/>
  <ellipse class="stone" cy="-20" rx="27" ry="9"/>
  <ellipse class="spring" cy="-20" rx="19" ry="5"/>
  <path class="line thin" d="M0-48v10"/>
  <path class="straw" d="M-6-38H6L4-28H-4Z"/>
  <path class="slate" d="M-35-45Q-26-51-21-62H21Q26-51 35-45Z"/>
  <path class="line thin faint" d="M-17-47l4-13M-6-47l1-13M6-47l-1-13M17-47l-4-13"/>
}

view Bridge() {
  <path class="timber" d="M-23-12V2h6V-16ZM23-12V2h-6V-16Z"/>
  <path class="line rail-edge" d="M-35-24Q0-60 35-24M-18-36v18M0-41v18M18-36v18"/>
  <path class="line rail" d="M-35-24Q0-60 35-24M-18-36v18M0-41v18M18-36v18"/>
  <path class="vermilion" d="M-39 2V-8Q0-44 39-8V2H33Q0-30-33 2Z"/>
  <path class="vermilion" d="M-39 2V-29h7V2ZM39 2V-29h-7V2Z"/>
  <path class="brass" d="M-35.5-39q9 9 0 10q-9-1 0-10ZM35.5-39q9 9 0 10q-9-1 0-10Z"/>
}

view Lantern() {
  <path class="stone" d="M-20 4l4-8H16l4 8Z"/>
  <path class="timber" d="M-4-4V-12H4V-4Z"/>
  <rect class="paper" x="-25" y="-54" width="50" height="42" rx="20"/>
  <path
    class="line thin faint"
    d="M-21-45Q0-41 21-45M-25-37Q0-32 25-37M-25-29Q0-24 25-29M-21-21Q0-17 21-21"
  />
  <circle class="vermilion bare" cy="-33" r="8"/>
  <rect class="lacquer" x="-14" y="-15" width="28" height="6" rx="2"/>
  <path class="lacquer" d="M-24-51Q-10-55-6-62H6Q10-55 24-51Z"/>
}

view Shrine() {
  <path class="stone" d="M-10 0V-8H10V0Z"/>
  <path class="plaster" d="M-7-8V-20H7V-8Z"/>
  <path class="slate" d="M-13-19L0-29L13-19Z"/>
  <path class="crimson" d="M-27 3l3-54h8l-2 54ZM27 3l-3-54h-8l2 54Z"/>
  <path class="lacquer" d="M-28 4v-7h11v7ZM28 4v-7H17v7Z"/>
  <path class="crimson" d="M-32-42H32v7H-32ZM-4-51h8v9h-8ZM-33-56H33l-2 7H-31Z"/>
  <path class="lacquer" d="M-39-64Q0-55 39-64l-3 8Q0-51-36-56Z"/>
}
