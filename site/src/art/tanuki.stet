// A tanuki in each of its states: furry, in disguise, stuck halfway, and dancing.
import ../rules/forms { Form, Shape }
import ./buildings { Building }

pub view Tanuki(shape: Shape) {
  match shape {
    [] => <Furry/>
    [form] => <Disguise form={form}/>
    else => <Hybrid shape={shape}/>
  }
}

view Furry() {
  <g class="furry">
    <g transform="translate(13 -6)"><Tail/></g>
    <Body/>
    <path class="dark-fur" d="M-19-27q-5 12 6 14q5-4-6-14ZM19-27q5 12-6 14q-5-4 6-14Z"/>
    <g transform="translate(0 -42)"><Head/></g>
  </g>
}

pub view Dancer() {
  <g class="dancer">
    <g transform="translate(13 -6)"><Tail/></g>
    <g class="fan-arm">
      <path class="vermilion" d="M-29-43L-48-54Q-37-70-20-63Z"/>
      <path class="line thin faint" d="M-29-43L-40-61M-29-43L-30-64"/>
      <path class="dark-fur" d="M-14-24q-16-6-18-20q4-5 8 0q4 8 13 11Z"/>
    </g>
    <Body/>
    <path class="dark-fur drum-arm" d="M17-29q9 14-9 17q-6-5 1-8Z"/>
    <g transform="translate(0 -42)"><Head is_merry={true}/></g>
  </g>
}

// Where a disguise has room for eyes, and where its leaf sits.
table face_and_top(form: Form) -> (Int, Int) {
  :house   => (-37, -62)
  :kettle  => (-20, -60)
  :well    => (-5, -62)
  :bridge  => (-22, -43)
  :lantern => (-33, -62)
  :shrine  => (-45, -59)
}

// A good disguise hides the tail, but the eyes and the leaf always give it away.
view Disguise(form: Form) {
  (face, top) = face_and_top(form)

  <g class="disguise">
    <Building form={form}/>
    <g transform="translate(0 {face}) scale(1.1)"><Mask/></g>
    <g transform="translate(0 {top})"><Leaf/></g>
  </g>
}

const hybrid_width = 84.0

// Each form gets an upright slice of the picture, and the tanuki shows through the middle.
view Hybrid(shape: Shape) {
  width = hybrid_width / F64(shape.size)

  <g class="hybrid">
    for i, form in shape key form.name {
      left = F64(i) * width - hybrid_width / 2.0
      <svg x={left} y="-70" width={width} height="80" viewBox="{left} -70 {width} 80">
        <Building form={form}/>
      </svg>
    }
    <path class="fur" d="M-3-56l-3 9 3 6-3 8 3 7-3 9 3 7-3 10H6L3-10l3-7-3-9 3-7-3-8 3-6-3-9Z"/>
    <g transform="translate(16 2) rotate(38) scale(.95)"><Tail/></g>
    <path class="dark-fur" d="M-13 5q-1-9 6-8t5 8ZM13 5q1-9-6-8t-5 8Z"/>
    <g transform="translate(0 -58) rotate(-8) scale(.72)">
      <Head/>
      <path class="spring sweat" d="M29-16q8 11 0 12q-8-1 0-12Z"/>
    </g>
  </g>
}

view Body() {
  <path class="dark-fur" d="M-19 4q-1-11 8-10t7 10ZM19 4q1-11-8-10t-7 10Z"/>
  <ellipse class="fur" cy="-18" rx="21" ry="19"/>
  <ellipse class="cream bare" cy="-14" rx="13.5" ry="13"/>
  <path class="line thin faint" d="M-2-11l4 4m0-4l-4 4"/>
}

view Head(is_merry: Bool = false) {
  <path class="dark-fur" d="M-19-6q-5-18 11-11ZM19-6q5-18-11-11Z"/>
  <path class="fur" d="M-24 4Q-20-17 0-17T24 4Q14 15 0 15T-24 4Z"/>
  <Mask is_merry={is_merry}/>
  <g transform="translate(0 -15) scale(.85)"><Leaf/></g>
}

view Mask(is_merry: Bool = false) {
  <path class="dark-fur bare" d="M-2-4Q-14-11-18 4Q-10 11-2 3ZM2-4Q14-11 18 4Q10 11 2 3Z"/>
  <ellipse class="cream bare" cy="6" rx="6.5" ry="5.5"/>
  <ellipse class="lacquer bare" cy="3.5" rx="3" ry="2.2"/>
  if is_merry {
    <path class="line smiling-eyes" d="M-12 1q3-5 6 0M6 1q3-5 6 0"/>
    <ellipse class="crimson bare" cy="8.5" rx="2.5" ry="2"/>
  } else {
    <g class="eyes">
      <path class="eye bare" d="M-9-4a3.6 3.6 0 1 0 .1 0ZM9-4a3.6 3.6 0 1 0 .1 0Z"/>
      <path class="lacquer bare" d="M-8.4-2.2a2 2 0 1 0 .1 0ZM8.4-2.2a2 2 0 1 0 .1 0Z"/>
    </g>
  }
}

view Leaf() {
  <path class="leaf" d="M-3 1Q-6-14 13-13Q13 2-3 1Z"/>
  <path class="line thin" d="M-6 4L6-7"/>
}

view Tail() {
  <g class="tail">
    <path class="fur" d="M0 2C18 8 30-6 23-28C8-27-2-16 0 2Z"/>
    <path class="dark-fur" d="M25-14Q26-21 23-28Q15-27 10-23Q16-15 25-14Z"/>
    <path class="line band" d="M5-14Q11-6 21-5"/>
  </g>
}
