// A device as a one-line diagram draws it. A closed breaker is a filled square.
pub view Symbol(is_fuse: Bool, is_open: Bool = false) {
  <svg
    class="symbol"
    viewBox="0 0 24 20"
    width="24"
    height="20"
    fill="none"
    stroke="currentColor"
    stroke-width="2"
    aria-hidden="true"
  >
    if is_fuse {
      <rect x="2" y="5" width="20" height="10" rx="1.5"/>
      if is_open { <path d="M0 10h8M16 10h8"/> } else { <path d="M0 10h24"/> }
    } else if is_open {
      <rect x="4" y="2" width="16" height="16" rx="2"/>
      <path d="M0 10h8l7 -5M20 10h4"/>
    } else {
      <rect x="5" y="3" width="14" height="14" rx="2" fill="currentColor"/>
      <path d="M0 10h24"/>
    }
  </svg>
}
