@import "stet/look";

/* The blue of a frozen lake. The sauna's ember orange is kept for crowds and offers. */
@palette { color: #17628f; gray: cool }

:root {
  --font-heading: "Iowan Old Style", "Palatino Linotype", Georgia, serif;
  --font-size: 15px;
  --radius: 10px;
  --ember: light-dark(#c2491d, #ff9466);
  --night: linear-gradient(#0a1d33, #17456a);
}

h1 { font-size: 2rem }
.brand { font-family: var(--font-heading); font-size: 1.1rem }
.brand svg { color: #ffc466; background: var(--night) }
.account-link { display: flex; text-decoration: none }

/* In a window that's only just wider than a phone, the secretary's five links have no room for icons. */
@media (48rem < width <= 60rem) {
  .brand { white-space: nowrap }
  .shell > header:has(nav > :nth-child(5)) { gap: .75rem }
  .shell > header nav:has(> :nth-child(5)) svg { display: none }
}

/* Forms */
.short-form { max-width: 28rem }
.field-row { display: grid; grid-template-columns: repeat(auto-fit, minmax(7.5rem, 1fr)); gap: .75rem }
.row-buttons { display: flex; justify-content: end; gap: .25rem }
.count { display: flex; align-items: center; gap: .5rem; line-height: 1.2 }
.count input { flex: none; width: 3.75rem; text-align: end }
.chips { display: flex; flex-wrap: wrap; gap: .4rem }

/* A checkbox that's drawn as a chip. */
.pick {
  display: inline-flex; align-items: center; gap: .4rem; width: auto; padding: .3rem .7rem .3rem .55rem;
  border: 1px solid var(--border); border-radius: 2rem; font-weight: 400; white-space: nowrap; cursor: pointer;
}
.pick input { margin: 0 }
.pick:has(:checked) { border-color: var(--primary); background: var(--selected) }

.band-choices { margin: .25rem 0 .5rem 1.6rem }

/* The night-blue card that says where someone stands. */
.hero {
  position: relative; isolation: isolate; overflow: hidden;
  display: grid; gap: .75rem; justify-items: start; align-content: center; min-height: 12rem;
  padding: 1.75rem 45% 1.75rem 2rem; border-radius: calc(var(--radius) * 1.5); color: #fff; background: var(--night);
}
.hero::before {
  content: ""; position: absolute; z-index: -1; inset: auto 0 0 auto; width: 45%; aspect-ratio: 8 / 3;
  background: url(./lake.svg) bottom / cover; mask-image: linear-gradient(to right, transparent, #000 30%);
}
.hero > * { margin: 0 }
.hero h2 { font-family: var(--font-heading); font-size: 1.9rem }
.hero h2 strong { color: #ffc466 }
.hero p { max-width: 30rem; color: #d4e6f4 }
.hero .link { color: #d4e6f4 }
.hero .primary { color: #2b1a02; background: #ffc466 }
@media (max-width: 48rem) {
  .hero { padding: 1.25rem 1.25rem 34% }
  .hero::before { width: 100%; mask-image: none }
  .hero h2 { font-size: 1.5rem }
}
form.card:not(.short-form) { max-width: none }

.offer { display: flex; gap: 1.25rem; border-color: var(--warning-mark); background: var(--warning-soft) }
.offer > svg { flex: none; width: 2.5rem; height: 2.5rem; color: var(--ember) }
.offer .stack { --gap: .6rem }
.offer .stack > * { margin: 0 }
.offer h2 { font-family: var(--font-heading); font-size: 1.5rem }
.offer-hours { font-size: 1.15rem; font-weight: 600 }
.band-label { white-space: nowrap }
.offer-terms, .wraps { white-space: normal }
.offer-changes { display: grid; justify-items: end; gap: .25rem; padding-block: .2rem; text-align: end; white-space: normal }
.offer-changes small { padding-inline-end: .75rem }
.offer-terms small { display: block; color: var(--muted-foreground) }

.logbook { margin: 0; padding: 0; list-style: none }
.logbook li { display: grid; grid-template-columns: 6rem 1fr; align-items: center; gap: .5rem; padding: .5rem 0 }
.logbook li + li { border-top: 1px solid var(--border) }

.member-columns { display: grid; grid-template-columns: 3fr 2fr; align-items: start; gap: 1rem }
.member-columns > *, .member-columns .stack > * { margin: 0 }
.hero.membership, .standing .hero { padding: 1.25rem 1.25rem 34% }
.hero.membership::before, .standing .hero::before { width: 100%; mask-image: none }
.next-step { display: flex; flex-wrap: wrap; align-items: center; justify-content: space-between; gap: .75rem }
@media (max-width: 48rem) { .member-columns { grid-template-columns: 1fr } }

/* The cards in a row are equally tall, and the picture takes up whatever the logbook leaves. */
.limited-cards { display: grid; grid-template-columns: repeat(2, minmax(0, 1fr)); gap: 1rem }
.limited-cards > *, .standing > * { margin: 0 }
.limited-cards > :has(.quietest) { grid-column: 1 / -1 }
.standing { display: grid }
@media (max-width: 48rem) { .limited-cards { grid-template-columns: minmax(0, 1fr) } }
.limited-cards .stack { align-content: start }
.request dl { display: grid; grid-template-columns: auto 1fr; align-items: baseline; gap: .4rem 1rem; margin: 0 }
.request dt { color: var(--muted-foreground); font-weight: 400 }
.request dt, .request dd { margin: 0 }
.request dd { font-weight: 600 }
.own-hours > .link { justify-self: start; align-self: start }

/* Charts. A bar has the same colors wherever it's drawn. */
.average { background: var(--chart-1) }
.is-full .average { background: var(--ember) }
.new { background: light-dark(#7cc4c0, #4fa39e) }
.offered { background: repeating-linear-gradient(135deg, #e9a326 0 3px, #fbe2ae 3px 6px) }
.badge.ember { background: color-mix(in srgb, var(--ember) 14%, transparent); color: light-dark(#a33810, #ffab85) }
.legend { display: flex; flex-wrap: wrap; gap: .4rem 1.25rem; padding: 0; list-style: none; font-size: .85rem; color: var(--muted-foreground) }
.legend li { display: flex; align-items: center; gap: .4rem; margin: 0 }
.key { width: .85rem; height: .85rem; border-radius: 3px }
.key.limit { height: 0; border-top: 2px solid var(--foreground); border-radius: 0 }

.plot { position: relative; display: flex; flex-direction: column; justify-content: end; width: 100%; height: 10rem }
.plot .bar { position: relative; flex: none; margin-inline: 4px }
.capacity { position: absolute; inset: auto 0 0; background: var(--secondary) }
.capacity::before { content: ""; position: absolute; z-index: 1; inset: -1px 0 auto; border-top: 2px solid var(--foreground) }

.week-chart { display: flex; flex-wrap: wrap; gap: .4rem; margin-top: 1.5rem }
.day { padding: .75rem .2rem .3rem; border: 1px solid var(--border); border-radius: var(--radius); background: var(--card) }
.day h2 { margin: 0 0 .5rem; font-size: 1.05rem; text-align: center }
.day-bands { display: flex; flex-wrap: wrap; justify-content: center }

/* Its width doesn't depend on its labels, which wrap instead, so 21 bands always fit in the page's full width. */
.band {
  display: grid; flex: 1 0 auto; grid-template-rows: auto auto 1fr auto; justify-items: center; gap: .15rem; width: 3rem; max-width: 6rem; padding: .4rem 0;
  border-radius: calc(var(--radius) * .7); color: inherit; text-align: center; text-decoration: none;
}
.band .badge { margin-inline: 1px; padding-inline: .35rem; white-space: normal }
.band .badge:not(.success, .ember) { padding-inline: .2rem; font-size: .72rem }
.band:hover { background: var(--selected) }
.band .plot { max-width: 2.75rem; margin-bottom: .25rem }
@media (min-width: 60rem) { .band .plot { height: 15rem } }
.figures { font-size: .75rem; color: var(--muted-foreground); font-variant-numeric: tabular-nums }
.figures b { font-size: .85rem; color: var(--foreground) }
.times { font-size: .8rem }

.history { display: flex; gap: .25rem; margin: 0; padding: 1.5rem 0 0; list-style: none; text-align: center }
.history + p { margin: 1rem 0 0 }
.history li { flex: 1 1 0; min-width: 0; margin: 0 }
.history .plot { height: 12rem }
.history .capacity { inset-inline: -.125rem; background: none }
.history .bar { width: min(76%, 5rem); margin-inline: auto; border-radius: 4px 4px 0 0 }
.history .bar b { position: absolute; z-index: 2; inset: auto 0 100%; width: fit-content; margin: 0 auto .15rem; font-size: .85rem; background: var(--card) }
.history .is-left-out .bar { background: var(--input) }
.history .times { color: var(--muted-foreground) }
@media (max-width: 48rem) { .history li:nth-last-child(n + 9) { display: none } }

/* A round of offers */
.round { display: grid; grid-template-columns: minmax(0, 1fr) 22rem; align-items: start; gap: 1.5rem }
.round aside { position: sticky; top: 4.5rem; max-height: calc(100dvh - 10rem); margin: 0; overflow-y: auto }
.suggester select { width: auto }
.applicants, .meters { margin: 0; padding: 0; list-style: none }
.applicants li { margin: 0 0 .4rem; border: 1px solid var(--border); border-radius: var(--radius); background: var(--card) }
.applicants .is-chosen .position { color: var(--ember) }
.applicants details { margin: 0; padding: 0; border: 0 }
.applicants summary { display: flex; align-items: center; gap: .75rem; margin: 0; padding: .5rem .9rem; font-weight: 400 }
.applicants .chips { margin: 0; padding: .25rem .9rem .9rem }
.position { min-width: 1.5rem; font-family: var(--font-heading); font-size: 1.25rem; color: var(--muted-foreground) }
.who { display: grid; min-width: 8rem; overflow-wrap: anywhere }
.who small { color: var(--muted-foreground) }
.asking { display: grid; margin-top: .2rem }
.asking small { color: inherit }
.chosen { display: flex; flex: 1; flex-wrap: wrap; justify-content: end; gap: .25rem }
.meters li { display: grid; grid-template-columns: 7.5rem 1fr 3.5rem; align-items: center; gap: .5rem; margin: .35rem 0 0; font-size: .85rem }
.meters b { text-align: end; font-variant-numeric: tabular-nums }
.meter { display: flex; height: .7rem; overflow: hidden; border-radius: 3px; background: var(--secondary) }
.meter > * { flex: none; transition: width .2s }
.send-bar {
  position: sticky; z-index: 3; bottom: .75rem; display: flex; flex-wrap: wrap; align-items: center; justify-content: end; gap: .5rem;
  padding: .6rem 1rem; border: 1px solid var(--border); border-radius: var(--radius); background: var(--popover); box-shadow: 0 4px 20px #0003;
}
.send-bar p { flex: 1 1 16rem; max-width: none; margin: 0 }

/* Beside the meters, the bar keeps to the people's column. */
@media (width > 56rem) { .send-bar { margin-inline-end: calc(22rem + 1.5rem) } }
@media (max-width: 56rem) { .round { grid-template-columns: minmax(0, 1fr) } .round aside { position: static; max-height: none } }
@media (max-width: 48rem) { .send-bar { bottom: 4.25rem } }

/* Signing in */
.welcome { display: grid; grid-template-columns: 3fr minmax(22rem, 2fr); align-items: center; min-height: 100dvh }
.welcome-scene {
  align-self: stretch; padding: 16vh 10% 40%; color: #fff;
  background: url(./lake.svg) bottom / 100% auto no-repeat, var(--night);
}
.welcome-scene h1 { margin-bottom: 1rem; font-size: clamp(2.2rem, 4.5vw, 3.6rem); line-height: 1.1 }
.welcome-scene p { max-width: 32rem; font-size: 1.15rem; color: #d4e6f4 }
.sign-in h2 { font-family: var(--font-heading); font-size: 1.7rem }
.welcome .sign-in { border: 0; background: none; box-shadow: none }
@media (max-width: 48rem) {
  .welcome { grid-template-columns: 1fr; align-content: start }
  .welcome-scene { padding: 2rem 1.5rem 40% }
  .welcome-scene p { font-size: 1rem }
}

.sign-in { width: 100%; max-width: 24rem; margin-inline: auto }
.signed-out { visibility: hidden }
.sign-in-again { width: 26rem; border: 0; background: none; box-shadow: none }
.sign-in-again[open] { display: grid; gap: 1rem }
.sign-in-again > .row { order: -1 }
.sign-in-again::backdrop { background: var(--background) }
fieldset[name=code] { display: contents }
