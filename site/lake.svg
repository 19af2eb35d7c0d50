<svg xmlns="http://www.w3.org/2000/svg" viewBox="0 0 800 300" preserveAspectRatio="xMidYMax slice">
  <path fill="#0a2136" d="M0 170l22-46 18 34 20-58 24 62 18-36 20 44 24-64 22 56 20-30 26 44h120l18-38 16 30 20-52 22 58h250l20-50 18 36 22-66 24 64 20-40 22 48 18-30 16 30v134H0z"/>
  <path fill="#dcebf5" d="M0 196c130-22 250-10 400-14s270-8 400 10v108H0z"/>
  <path fill="#c3dbec" d="M0 240c170-22 330 4 480-4s220-2 320 14v50H0z"/>
  <path fill="none" stroke="#fff" stroke-opacity=".35" stroke-width="9" stroke-linecap="round" d="M566 84c-16-18 16-26 2-44s10-22 4-32"/>
  <path fill="#3a2a22" d="M558 96h16v34h-16z"/>
  <path fill="#8a3b24" d="M470 146h130v58H470z"/>
  <path stroke="#6e2d1a" stroke-width="2" d="M470 160h130M470 174h130M470 188h130"/>
  <path fill="#f7fbfe" d="M456 150l40-38h80l38 38z"/>
  <path fill="#3a2a22" d="M486 162h22v42h-22z"/>
  <path fill="#ffc466" d="M544 162h36v22h-36z"/>
  <path stroke="#6e2d1a" stroke-width="2" d="M562 162v22"/>
  <path fill="#b08a63" d="M486 204h22L372 252h-40z"/>
  <ellipse cx="300" cy="260" rx="62" ry="15" fill="#12324d" stroke="#fff" stroke-width="4"/>
  <circle cx="292" cy="254" r="8" fill="#f0b99a"/>
  <path fill="#d9482b" d="M283 252a9 9 0 0 1 18 0z"/>
  <circle cx="292" cy="241" r="3" fill="#fff"/>
</svg>
