.helped-cell { display: inline-grid; grid-template-columns: 5.5rem minmax(3.2rem, auto); align-items: center; gap: .5rem }
