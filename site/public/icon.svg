<svg xmlns="http://www.w3.org/2000/svg" viewBox="-42 -68 78 76" stroke="#3a2a24" stroke-width="3" stroke-linejoin="round">
  <path fill="none" stroke-width="6" d="M-19-36C-24-68 26-68 21-36"/>
  <path fill="#3f8a8a" d="M-24-12Q-34-16-34-30l-5-8 9-1q2 10 9 10ZM-14-41H16C34-33 35-8 19 0H-17C-33-8-32-33-14-41Z"/>
  <path fill="#fff" d="M-9-28a7 7 0 1 0 .1 0ZM11-28a7 7 0 1 0 .1 0Z"/>
</svg>
