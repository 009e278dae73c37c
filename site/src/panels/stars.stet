import icons { Icon }

import ../rules/score { Score, stars }

pub view Stars(score: Score) {
  <span class="stars" role="img" aria-label="{stars(score)} of 3 stars">
    for star in 1..=3 {
      <span class.earned={star <= stars(score)}><Icon name={icons.star}/></span>
    }
  </span>
}
