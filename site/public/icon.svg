<svg xmlns="http://www.w3.org/2000/svg" viewBox="0 0 48 48">
  <rect width="48" height="48" rx="10" fill="#962429"/>
  <path fill="#f4ead2" transform="translate(9 39) rotate(-45)" d="M10-3.8Q21-1.8 32-3.8c3-7.5 14-4.5 9.5 3.8c4.5 8.3-6.5 11.3-9.5 3.8Q21 1.8 10 3.8c-3 7.5-14 4.5-9.5-3.8c-4.5-8.3 6.5-11.3 9.5-3.8Z"/>
</svg>
