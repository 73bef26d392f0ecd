import icons { Icon }
import ../outcomes { Stars }

pub view Rating(stars: Stars) {
  <span class="rating" role="img" aria-label="{stars} of 3 stars">
    for star in 1..=3 {
      <span class.won={star <= stars}><Icon name={icons.star}/></span>
    }
  </span>
}
