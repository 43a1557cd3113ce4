<svg xmlns="http://www.w3.org/2000/svg" viewBox="0 0 64 64">
  <rect width="64" height="64" rx="14" fill="#0f2527"/>
  <path d="M32 10L6 54h52z" fill="#f2a054"/>
  <path d="M32 26L22 54h20z" fill="#191f3a"/>
  <circle cx="51" cy="15" r="5" fill="#dff4ff"/>
</svg>
