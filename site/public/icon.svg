<svg xmlns="http://www.w3.org/2000/svg" viewBox="0 0 32 32">
  <circle cx="16" cy="16" r="14" fill="#fff3cf" stroke="#55628c" stroke-width="4"/>
  <path d="M19 27C2 12 30 12 13 27" transform="translate(0 -4)" fill="none" stroke="#d62f6c" stroke-width="2.5" stroke-linecap="round"/>
</svg>
