<svg xmlns="http://www.w3.org/2000/svg" viewBox="0 0 32 32">
  <path d="M2 7l14-3-2 9 3 6-3 9-13-3z" fill="#543f26"/>
  <path d="M19 4l11 3 1 17-14 4 3-9-3-6z" fill="#46525e"/>
  <circle cx="8.5" cy="16" r="4.5" fill="#f5bd45"/>
</svg>
