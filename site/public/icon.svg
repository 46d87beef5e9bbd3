<svg xmlns="http://www.w3.org/2000/svg" viewBox="0 0 32 32">
  <rect width="32" height="32" rx="7" fill="#23708f"/>
  <ellipse cx="16" cy="21" rx="13" ry="6" fill="#9fdcd6"/>
  <path d="M7 20Q6 12 9 11H23Q26 12 25 20Q16 28 7 20Z" fill="#b0a48f"/>
  <ellipse cx="16" cy="12" rx="8" ry="4.5" fill="#ece4d4"/>
</svg>
