<svg xmlns="http://www.w3.org/2000/svg" viewBox="0 0 1600 900" preserveAspectRatio="xMidYMid slice">
  <!-- Plum branches in the snow, seen through frosted glass. -->
  <defs>
    <filter id="frost"><feGaussianBlur stdDeviation="4.5"/></filter>
    <filter id="far"><feGaussianBlur stdDeviation="16"/></filter>
    <g id="blossom" fill="#e58c96"><circle cx="13.0" cy="0.0" r="10"/><circle cx="4.0" cy="12.4" r="10"/><circle cx="-10.5" cy="7.6" r="10"/><circle cx="-10.5" cy="-7.6" r="10"/><circle cx="4.0" cy="-12.4" r="10"/><circle r="5" fill="#fbe3a0"/></g>
  </defs>
  <g filter="url(#far)" fill="#7fa0d0">
    <path opacity=".13" d="M-60 700Q160 560 380 660T820 650T1260 620T1660 660V960H-60Z"/>
    <path opacity=".6" fill="#fff" d="M-60 800Q300 700 700 790T1660 770V960H-60Z"/>
  </g>
  <g filter="url(#frost)" opacity=".42" transform="translate(0 50)">
    <g fill="none" stroke="#5d5a6b" stroke-linecap="round" stroke-linejoin="round">
      <path stroke-width="15" d="M-20 90L90 126L172 132L250 160M1620 660L1510 724L1410 716"/>
      <path stroke-width="8" d="M250 160L350 158L430 176M90 126L112 220M1410 716L1300 738M1510 724L1484 610"/>
      <path stroke-width="4" d="M430 176L540 200M230 150L330 76M112 220L190 320M1300 738L1170 724M1484 610L1404 520"/>
    </g>
    <use href="#blossom" transform="translate(92 96) rotate(30) scale(1.2)"/>
    <use href="#blossom" transform="translate(170 150) rotate(38) scale(1)"/>
    <use href="#blossom" transform="translate(246 128) rotate(13) scale(1.3)"/>
    <use href="#blossom" transform="translate(318 88) rotate(50) scale(0.9)"/>
    <use href="#blossom" transform="translate(352 176) rotate(61) scale(1.1)"/>
    <use href="#blossom" transform="translate(432 150) rotate(19) scale(0.8)"/>
    <use href="#blossom" transform="translate(120 236) rotate(11) scale(1.1)"/>
    <use href="#blossom" transform="translate(176 300) rotate(8) scale(0.8)"/>
    <use href="#blossom" transform="translate(508 196) rotate(2) scale(0.7)"/>
    <use href="#blossom" transform="translate(40 170) rotate(51) scale(0.9)"/>
    <use href="#blossom" transform="translate(1500 700) rotate(70) scale(1.2)"/>
    <use href="#blossom" transform="translate(1420 742) rotate(37) scale(1)"/>
    <use href="#blossom" transform="translate(1350 690) rotate(7) scale(1.1)"/>
    <use href="#blossom" transform="translate(1286 760) rotate(28) scale(0.9)"/>
    <use href="#blossom" transform="translate(1196 730) rotate(66) scale(0.7)"/>
    <use href="#blossom" transform="translate(1470 590) rotate(68) scale(1)"/>
    <use href="#blossom" transform="translate(1420 540) rotate(46) scale(0.7)"/>
  </g>
</svg>
