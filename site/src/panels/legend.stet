pub view Legend() {
  <p class="legend">
    "Dose 0"
    <span class="ramp" role="img" aria-label="Dark to bright"></span>
    "100"
    <span class="frame" role="img" aria-label="A green frame"></span>
    "Best spots"
  </p>
}
