import ./progress { Stars }

pub view Rating(stars: Stars) {
  <svg class="rating" viewBox="-13 -14 78 27" role="img" aria-label="{stars} of 3 stars">
    for star in 0..3 {
      <path
        class.earned={star < stars}
        transform="translate({star * 26} 0)"
        d="M0-12l3.5 7.5 8 1-6 5.5 1.6 8L0 6l-7.1 4 1.6-8-6-5.5 8-1z"
      />
    }
  </svg>
}
