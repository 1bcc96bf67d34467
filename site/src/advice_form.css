.offers { --choice-width: 100% }
.offer { display: grid; gap: .25rem; min-width: 0; font-weight: 400 }
.caution { font-weight: 600 }
.ruled-out { display: flex; align-items: center; gap: .5rem }
