@import "stet/look";

@palette { color: #4450c4; gray: cool }

/* A customer's own rings are blue and loaners are amber, wherever they appear. */
:root {
  --night: #0f1430;
  --own: #a9c1ff;
  --loaner: #f5c26b;
}

/* Signing in */
.sign-in { width: 100%; max-width: 24rem; margin-inline: auto }
.signed-out { visibility: hidden }
.sign-in-again { width: 26rem; border: 0; background: none; box-shadow: none }
.sign-in-again[open] { display: grid; gap: 1rem }
.sign-in-again > .row { order: -1 }
.sign-in-again::backdrop { background: var(--background) }
fieldset[name=code] { display: contents }

/* Forms */
.short-form { max-width: 30rem }
.thread { display: grid; grid-template-columns: 3fr 2fr; gap: 0 .5rem; align-items: start }
.thread select { width: 100% }
.apart { margin-inline-end: auto }

/* Rings */
.tag {
  display: inline-block;
  min-width: 2.4rem;
  padding: 0 .35rem;
  border-radius: .3rem;
  background: var(--own);
  color: var(--night);
  font-size: .78rem;
  font-weight: 650;
  line-height: 1.35rem;
  text-align: center;
}
.tag.loaner { background: var(--loaner) }
td .tag { margin-inline-end: .3rem }

/* Cards */
.cards {
  display: grid;
  grid-template-columns: repeat(auto-fill, minmax(min(100%, 24rem), 1fr));
  gap: 1rem;
  padding: 0;
  list-style: none;
}
.cards:empty { display: none }
.cards > li { position: relative; margin: 0; align-content: start; overflow-wrap: anywhere }
.cards > li:has(.card-link):hover { border-color: var(--primary) }
.card-link { color: inherit; text-decoration: none }
.card-link::after { content: ""; position: absolute; inset: 0 }

/* Stacks */
.need { display: grid; grid-template-columns: repeat(auto-fit, minmax(min(100%, 17rem), 1fr)); gap: 1rem 1.5rem }
.pair { display: grid; grid-template-columns: 1fr 1fr; gap: .5rem }
.pair input { width: 100% }
.summary strong { font-size: 1.2rem; font-variant-numeric: tabular-nums }
.stack-details {
  display: grid;
  grid-template-columns: repeat(auto-fit, minmax(min(100%, 22rem), 1fr));
  gap: 1rem 1.5rem;
  align-items: center;
}
.pieces { display: grid; gap: .4rem; margin: 0; padding: 0; list-style: none }
.pieces > li { margin: 0 }
.pieces > .muted { font-size: .85rem }
.piece { display: grid; grid-template-columns: auto 1fr auto; gap: .7rem; align-items: baseline }
.piece div { display: grid; line-height: 1.3; overflow-wrap: anywhere }
blockquote { margin: 0; white-space: pre-line; overflow-wrap: anywhere }

/* The work queue */
.job-title { padding-bottom: .9rem; border-bottom: 1px solid var(--border) }
.job-title h2 a { color: inherit; text-decoration: none }
.pier {
  padding: .15rem .6rem;
  border-radius: .4rem;
  background: var(--foreground);
  color: var(--background);
  font-weight: 700;
}
