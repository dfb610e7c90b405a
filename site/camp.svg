<svg xmlns="http://www.w3.org/2000/svg" viewBox="0 0 1600 160" width="1600" height="160">
  <defs>
    <path id="pine" d="M0-62 11-40H6l12 20h-8L24 2H3v10h-6V2h-21l14-22h-8l12-20h-5z"/>
    <radialGradient id="glow">
      <stop stop-color="#ffb454" stop-opacity=".55"/>
      <stop offset="1" stop-color="#ffb454" stop-opacity="0"/>
    </radialGradient>
  </defs>
  <!-- The stars and the moon. -->
  <path d="M1010 22h.1M1090 48h.1M1160 16h.1M1235 40h.1M1300 14h.1M1352 44h.1M1410 22h.1M1530 14h.1M1580 36h.1" stroke="#fdf3d5" stroke-width="2.2" stroke-linecap="round" opacity=".8"/>
  <path d="M1476 16a15 15 0 1 0 14 21 13 13 0 0 1-14-21z" fill="#fdf3d5"/>
  <!-- The hills and the trees. -->
  <path d="M0 150 600 140l300-14 150-34 70 20 120-52 90 42 70-30 100 34 100-26v80H0z" fill="#24504b"/>
  <path d="M0 156q700 0 1100-16t500-8v28H0z" fill="#102b28"/>
  <g fill="#102b28">
    <use href="#pine" transform="translate(1150 132) scale(.6)"/>
    <use href="#pine" transform="translate(1190 128) scale(.9)"/>
    <use href="#pine" transform="translate(1232 130) scale(.7)"/>
    <use href="#pine" transform="translate(1528 124)"/>
    <use href="#pine" transform="translate(1572 122) scale(1.25)"/>
  </g>
  <!-- The tent and the fire. -->
  <circle cx="1325" cy="128" r="52" fill="url(#glow)"/>
  <path d="m1408 86 52 5 36 49h-52z" fill="#c9722b"/>
  <path d="m1408 86 37 54h-74z" fill="#f2a649"/>
  <path d="m1408 104 13 36h-26z" fill="#5b2d12"/>
  <path d="M1325 112c12 12 12 26 0 27-11-1-12-11-6-17 0 4 2 5 3 5-1-6 0-11 3-15z" fill="#ffb454"/>
  <path d="m1312 144 26-5m-26 0 26 5" stroke="#8a4f26" stroke-width="3.5" stroke-linecap="round"/>
</svg>
