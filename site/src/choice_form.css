.choice { display: grid; grid-template-columns: repeat(auto-fill, minmax(10rem, 1fr)); align-items: start; gap: .6rem .75rem; max-width: none }
.choice select { width: 100% }
.choice > footer { align-self: end; justify-content: start; margin: 0; border: 0; padding: 0 }
