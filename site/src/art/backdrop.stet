// The sky and the mountains behind everything. Both skies are always drawn, and CSS fades between
// them.

pub view Backdrop() {
  <svg
    class="backdrop"
    viewBox="0 0 1600 900"
    preserveAspectRatio="xMidYMid slice"
    aria-hidden="true"
  >
    <defs>
      <linearGradient id="mist" x2="0" y2="1">
        <stop class="mist-stop" offset="0" stop-opacity="0"/>
        <stop class="mist-stop" offset="1" stop-opacity=".9"/>
      </linearGradient>
    </defs>
    <g class="stars">
      for star in 0..70 {
        <circle cx={star * star * 137 % 1600} cy={star * 211 % 430} r={1.0 + F64(star % 3) * 0.5}/>
      }
    </g>
    <circle class="sun" cx="1050" cy="180" r="74"/>
    <g class="moon">
      <circle class="halo" cx="1050" cy="160" r="100"/>
      <circle cx="1050" cy="160" r="66"/>
    </g>
    <g transform="translate(-190 -20)">
      <path class="peak" d="M-60 600Q190 400 300 150l26 8 22-10 28 6Q500 400 800 600Z"/>
      <path
        class="snow"
        d="M300 150l26 8 22-10 28 6Q402 206 436 256l-42-22-12 36-30-38-26 44-18-42-34 30 4-26-30 14Q278 200 300 150Z"
      />
    </g>
    <path
      class="ridge far"
      d="M0 430Q90 340 170 390T370 400Q520 280 640 360T860 330Q1010 210 1130 320T1380 300Q1500 210 1600 280V900H0Z"
    />
    <rect y="330" width="1600" height="250" fill="url(#mist)"/>
    <Cloud x={60} y={300}/>
    <Cloud x={1040} y={220}/>
    <path
      class="ridge middle"
      d="M0 500Q130 420 260 520T560 520Q760 420 940 510T1300 470Q1470 380 1600 460V900H0Z"
    />
    <rect y="480" width="1600" height="290" fill="url(#mist)"/>
    <path
      class="ridge near"
      d="M0 640Q140 600 300 720Q520 860 800 790Q1060 830 1300 690Q1470 590 1600 630V900H0Z"
    />
    <rect y="640" width="1600" height="400" fill="url(#mist)"/>
    <Cloud x={-40} y={700}/>
    <Cloud x={900} y={770}/>
  </svg>
}

// These are the long, flat bands of mist in a woodblock print.
view Cloud(x: Int, y: Int) {
  <g transform="translate({x} {y})">
    <path class="cloud" d="M0 0H220M90 24H330M50 48H190"/>
  </g>
}
