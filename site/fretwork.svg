<svg xmlns="http://www.w3.org/2000/svg" viewBox="0 0 300 300" width="300" height="300">
  <!-- The fretwork in the window's four corners, for use as a border image. -->
  <g id="corner" fill="none" stroke="#3a1a12" stroke-width="5">
    <path d="M0 22H44V0M22 0V44H0M44 22H84V0M22 44V84H0"/>
  </g>
  <use href="#corner" transform="rotate(90 150 150)"/>
  <use href="#corner" transform="rotate(180 150 150)"/>
  <use href="#corner" transform="rotate(270 150 150)"/>
</svg>
