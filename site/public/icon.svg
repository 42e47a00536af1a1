<svg xmlns="http://www.w3.org/2000/svg" viewBox="0 0 32 32">
  <linearGradient id="temper">
    <stop offset="0.1" stop-color="#e8c86c"/>
    <stop offset="0.38" stop-color="#ba6c2c"/>
    <stop offset="0.62" stop-color="#863692"/>
    <stop offset="0.9" stop-color="#285ccc"/>
  </linearGradient>
  <rect y="7" width="32" height="18" rx="3" fill="url(#temper)"/>
</svg>
