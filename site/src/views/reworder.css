.clashes { --gap: 0.5rem; margin: 0; padding: 0; border: 0 }
.clashes ul { max-height: 9.75rem; overflow: auto; padding: 0; list-style: none; line-height: 24px }
.clashes .row { --gap: 0.5rem 1.5rem }
.match { display: grid; grid-template-columns: repeat(2, minmax(0, 1fr)); gap: 1rem }
