pub view StarRow(earned: Int) {
  <span class="stars" role="img" aria-label="{earned} of 3 stars">
    for place in 1..=3 {
      <svg viewBox="0 0 24 24" class.earned={place <= earned} style.--place={place}>
        <path d="M12 2.5l2.9 6.1 6.6.9-4.8 4.6 1.2 6.6-5.9-3.2-5.9 3.2 1.2-6.6-4.8-4.6 6.6-.9z"/>
      </svg>
    }
  </span>
}
