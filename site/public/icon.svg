<svg xmlns="http://www.w3.org/2000/svg" viewBox="0 0 32 32">
  <rect width="32" height="32" rx="7" fill="#1d1c45"/>
  <path d="M11 12V7L7 4" fill="none" stroke="#e0604a" stroke-width="2"/>
  <rect x="4" y="11" width="24" height="16" rx="6" fill="#e9dfd0"/>
  <circle cx="20" cy="19" r="4.2" fill="#ffd98a" stroke="#23243c" stroke-width="2.6"/>
</svg>
