<svg xmlns="http://www.w3.org/2000/svg" viewBox="-16 -16 32 32">
  <path d="M0 0H-16L-8-14H8Z" fill="#fbe6c4"/>
  <path d="M0 0H-16L-8 14H8Z" fill="#dd8f55"/>
  <path d="M0 0L8-14L16 0L8 14Z" fill="#8a4430"/>
</svg>
