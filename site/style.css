@import "stet/look";

@palette { color: #4450c4; gray: cool }

/* A customer's own rings are blue and loaners are amber, wherever they appear. */
:root {
  --night: #0f1430;
  --dusk: #222a55;
  --own: #a9c1ff;
  --loaner: #f5c26b;
}

/* The frame */
.shell > header, .shell > header nav { background: var(--night) }
@media (min-width: 48rem) {
  .shell > header nav a:is([aria-current], :hover) { background: var(--dusk) }
}

/* A name or a note may be one long word. */
hgroup, .job-title, .job-status, .held-reason, .alert, .history { overflow-wrap: anywhere }
.job-status, .cards .status { white-space: normal }

/* Signing in */
.welcome {
  display: grid;
  grid-template-columns: repeat(auto-fit, minmax(min(100%, 20rem), 28rem));
  place-content: center;
  align-items: center;
  gap: 2rem 4rem;
  min-height: 100dvh;
  padding: 1.5rem;
  background:
    radial-gradient(1.5px 1.5px at 40px 60px, #fff9, transparent) 0 0 / 233px 197px,
    radial-gradient(2px 2px at 150px 110px, #ffd9a0b0, transparent) 0 0 / 419px 331px,
    radial-gradient(1px 1px at 90px 20px, #fff8, transparent) 0 0 / 151px 173px,
    var(--night);
}
.welcome .card { border-color: #39426f; background: var(--dusk) }
.welcome button:not(.primary) { background: #39426f }
.welcome h1 { font-size: 2.2rem }
.welcome h1 + p { font-size: 1.1rem; color: #c3caf0 }
.sign-in { width: 100%; max-width: 24rem; margin-inline: auto }
.signed-out { visibility: hidden }
.sign-in-again { width: 26rem; border: 0; background: none; box-shadow: none }
.sign-in-again[open] { display: grid; gap: 1rem }
.sign-in-again > .row { order: -1 }
.sign-in-again::backdrop { background: var(--background) }
fieldset[name=code] { display: contents }

/* Forms */
.short-form { max-width: 30rem }
.thread { display: grid; grid-template-columns: 3fr 2fr; gap: 0 .5rem; align-items: start }
.thread legend { padding: 0; margin-bottom: calc(var(--spacing) * 1.5) }
.thread select { width: 100% }
.apart { margin-inline-end: auto }

/* Rings */
.tag {
  display: inline-block;
  min-width: 2.4rem;
  padding: 0 .35rem;
  border-radius: .3rem;
  background: var(--own);
  color: var(--night);
  font-size: .78rem;
  font-weight: 650;
  line-height: 1.35rem;
  text-align: center;
}
.tag.loaner { background: var(--loaner) }
td .tag { margin-inline-end: .3rem }
.ring-history > header { flex-wrap: nowrap; justify-content: space-between; align-items: start }

/* Cards */
article.card > :where(:not(dialog)) { margin-block: 0 }
.cards {
  display: grid;
  grid-template-columns: repeat(auto-fill, minmax(min(100%, 21rem), 1fr));
  gap: 1rem;
  padding: 0;
  list-style: none;
}
.cards:empty { display: none }
.cards > li { --gap: .6rem; position: relative; margin: 0; align-content: start; overflow-wrap: anywhere }
.cards > li:has(.card-link):hover { border-color: var(--primary) }
.card-link { color: inherit; text-decoration: none }
.card-link::after { content: ""; position: absolute; inset: 0 }

/* Stacks */
.need { display: grid; grid-template-columns: repeat(auto-fit, minmax(min(100%, 17rem), 1fr)); gap: 1rem 1.5rem }
.keep-rings { grid-column: 1 / -1; justify-self: start }
.pair { display: grid; grid-template-columns: 1fr 1fr; gap: .5rem }
.pair input { width: 100% }
.summary strong { font-size: 1.2rem; font-variant-numeric: tabular-nums }
.stack-details { display: grid; gap: 1rem 1.5rem; align-items: center }
@media (min-width: 48rem) {
  .stack-details { grid-template-columns: 1fr 1fr }
}
.pieces { display: grid; gap: .4rem; margin: 0; padding: 0; list-style: none }
.pieces > li { margin: 0; overflow-wrap: anywhere }
.pieces > .muted { font-size: .85rem }
.piece { display: grid; grid-template-columns: auto 1fr auto; gap: 0 .7rem; align-items: baseline }
.piece small { grid-column: 2 / -1; line-height: 1.2 }
.shim-list { font-size: .85rem }
blockquote {
  margin: 0;
  padding: .4rem .75rem;
  border-inline-start: 3px solid var(--primary);
  background: var(--muted);
  color: var(--foreground);
  white-space: pre-line;
  overflow-wrap: anywhere;
}

/* The work queue */
.job-title { padding-bottom: .9rem; border-bottom: 1px solid var(--border) }
.job-title h2 a { color: inherit; text-decoration: none }
.pier {
  padding: .15rem .6rem;
  border-radius: .4rem;
  background: var(--foreground);
  color: var(--background);
  font-weight: 700;
}
