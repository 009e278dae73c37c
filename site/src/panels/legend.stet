import ../voyage

pub view Legend() {
  <p class="legend">
    "Dose 0"
    <span class="ramp" role="img" aria-label="Dark to bright"></span>
    "100"
    <span class="frame" role="img" aria-label="A green frame"></span>
    "Best spots"
    if voyage.duel is not none {
      <span class="frame rival" role="img" aria-label="A pink card"></span>
      "Rival"
    }
  </p>
}
