.filler { display: grid; grid-template-columns: 9.5rem max-content; align-items: center; gap: 0.4rem }
.remedies { display: inline-flex; flex-wrap: wrap; gap: 0.3rem }
