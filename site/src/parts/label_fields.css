.pair { display: grid; grid-template-columns: 1fr 1fr; gap: 1rem }
h2 { margin-top: 0.5rem }
h2 small { display: inline-block; font: 0.8rem var(--font-sans); letter-spacing: 0 }

/* Each radio button covers its whole box, unseen. */
.grades { min-width: 0; margin: 0; padding: 0; border: 0 }
.grades > div { display: grid; grid-template-columns: repeat(5, 1fr); gap: 0.35rem }
.grades label { position: relative; display: grid; grid-template-columns: 1fr; justify-items: center; align-content: start; gap: 0; padding: 0.4rem 0.1rem; border: 1px solid var(--input); border-radius: var(--radius); font-size: 0.75rem; text-align: center }
.grades b { font-size: 1.05rem }
.grades input { position: absolute; inset: 0; width: 100%; height: 100%; margin: 0; opacity: 0; cursor: pointer }
.grades label:has(:checked) { border-color: var(--primary); background: var(--primary); color: var(--primary-foreground) }
.grades label:has(:focus-visible) { outline: 2px solid var(--ring); outline-offset: 2px }
