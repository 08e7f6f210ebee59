<svg xmlns="http://www.w3.org/2000/svg" viewBox="-16 -16 32 32">
  <circle r="14" fill="#fffdf7" stroke="#b9811c" stroke-width="3"/>
  <path d="M0 0 10 -4 10 5Z M0 0 -2 9 -7 5Z M0 0 -4 -5 1 -6Z" fill="#3585b5"/>
</svg>
