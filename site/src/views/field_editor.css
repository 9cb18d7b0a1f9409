.ticks { display: grid; grid-template-columns: repeat(auto-fill, minmax(8rem, 1fr)); gap: 0.4rem }
.chips { display: grid; gap: 0.35rem }
.limits { display: grid; grid-template-columns: repeat(3, minmax(0, 1fr)); gap: 0.6rem }
