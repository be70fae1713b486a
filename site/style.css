@import "stet/look";

@palette { color: #1f4b99; gray: warm }

:root {
  --airmail: repeating-linear-gradient(
    -45deg, #c8372d 0 14px, transparent 14px 24px, #2a5bb5 24px 38px, transparent 38px 48px
  );
}

/* The frame */
.shell > header, .sign-in {
  background-image: var(--airmail);
  background-size: 100% 5px;
  background-repeat: no-repeat;
}
.shell > header { border-top: 5px solid transparent; background-origin: border-box }
/* In a narrow window, a menu that has Doors only fits as words. */
@media (48rem < width < 76rem) {
  nav:has([href="/doors"]) { min-width: 0; overflow-x: auto }
  nav:has([href="/doors"]) svg, nav:has([href="/doors"]) + .row .wide-only { display: none }
}
.me {
  display: flex;
  align-items: center;
  gap: .5rem;
  color: inherit;
  text-decoration: none;
  line-height: 1.2;
}
.me small { display: block; color: var(--muted-foreground) }

/* Forms and tables */
.short-form { max-width: 28rem }
.form-dialog { width: 30rem }
.other-steps { --gap: 1.25rem; padding-top: .75rem; border-top: 1px solid var(--border) }
.form-dialog [role=combobox] { width: 100% }
.inline-form { display: flex; max-width: none; flex-flow: row wrap; align-items: start; gap: 1rem }
.inline-form > div { flex: 1 1 12rem }
@media (min-width: 42rem) { .inline-form > button { margin-top: 1.65rem } }
.columns { --column-width: 21rem }
.list small { white-space: normal }
.list .tag { align-self: center; margin-inline-end: .25rem }
.lines { display: grid }
.door { overflow-wrap: anywhere }
.last-door { min-height: 1lh } /* so that the buttons stay put when it arrives */
.row-buttons { display: flex; align-items: center; justify-content: end; gap: .25rem }
.row-buttons label { margin-inline-end: .5rem; font-size: .8125rem }

/* Signing in */
.lobby { max-width: 28rem; margin-inline: auto; padding: 12vh 1rem 2rem }
.sign-in { width: 100%; max-width: 24rem; margin-inline: auto; padding: 2rem }
.sign-in > svg { width: 2.5rem; height: 2.5rem; color: var(--primary-text) }
.signed-out { visibility: hidden }
.sign-in-again { width: 26rem; border: 0; background: none; box-shadow: none }
.sign-in-again[open] { display: grid; gap: 1rem }
.sign-in-again > .row { order: -1 }
.sign-in-again::backdrop { background: var(--background) }

/* Each status has one color, wherever it's drawn. */
.is-ready { --status: light-dark(#1c7549, #5fcb93) }
.is-out { --status: light-dark(#2354a8, #8fb4f7) }
.is-to_clear { --status: light-dark(#9c5f00, #efb44f) }
.is-lost { --status: light-dark(#b5322a, #f5938b) }
.is-blank { --status: var(--muted-foreground) }
.tag {
  display: inline-block;
  min-width: 2.4rem;
  text-align: center;
  padding: .1rem .5rem;
  border: 1px solid var(--border);
  border-top: 3px solid var(--status, var(--muted-foreground));
  border-radius: .3rem;
  background: var(--card);
  color: var(--foreground);
  font-weight: 600;
  font-variant-numeric: tabular-nums;
  text-decoration: none;
}

/* The desk */
input.search { width: 15rem; flex: 0 1 auto }
.trays { display: grid; gap: 1rem }
@media (min-width: 56rem) { .trays { grid-template-columns: 1fr 1fr } }
.tray {
  display: grid;
  align-content: start;
  gap: .75rem;
  padding: 1rem;
  border-radius: calc(var(--radius) * 1.5);
  background: color-mix(in oklab, var(--status) 8%, var(--background));
}
.tray h2 { display: flex; align-items: center; gap: .5rem }
.count {
  padding: .05rem .55rem;
  border-radius: 1rem;
  background: var(--status);
  color: var(--background);
  font-size: .875rem;
}
.rack {
  display: grid;
  grid-template-columns: repeat(auto-fill, minmax(min(7.25rem, 30%), 1fr));
  gap: .6rem;
}
.badge-card {
  display: flex;
  flex-direction: column;
  align-items: center;
  justify-content: start;
  gap: 0;
  height: auto;
  padding: 0 0 .6rem;
  overflow: hidden;
  border: 1px solid var(--border);
  border-radius: .6rem;
  background: var(--card);
  box-shadow: 0 1px 2px #0001;
  text-align: center;
  transition: translate .1s, box-shadow .1s;
}
.badge-card:hover { translate: 0 -2px; box-shadow: 0 4px 10px #0002 }
/* The colored band, with a slot for the lanyard. */
.badge-card::before {
  content: "";
  align-self: stretch;
  height: 1.1rem;
  background: linear-gradient(var(--card) 0 0) center / 1.6rem .25rem no-repeat, var(--status);
}
.badge-card strong { font-size: 1.6rem; line-height: 1.6; font-variant-numeric: tabular-nums }
.badge-card span {
  padding-inline: .35rem;
  font-size: .8125rem;
  line-height: 1.25;
  white-space: normal;
  overflow-wrap: anywhere;
}
.badge-card small { margin-top: auto; color: var(--muted-foreground); font-size: .72rem }

/* Looking up */
.answer {
  padding: 1.25rem 1.5rem;
  border-inline-start: 5px solid var(--status);
  border-radius: var(--radius);
  background: color-mix(in oklab, var(--status) 8%, var(--background));
}
.answer h2 { font-size: 1.75rem }

/* One badge's timeline */
.timeline { display: block; padding: 0; list-style: none }
.timeline li { margin: 0 }
.timeline h2 { padding-block: .5rem 1rem; font-size: 1rem }
.event {
  position: relative;
  display: grid;
  grid-template-columns: 4.5rem 2rem 1fr;
  gap: .75rem;
  padding-bottom: 1rem;
}
.event time {
  line-height: 2rem;
  text-align: end;
  font-variant-numeric: tabular-nums;
  white-space: nowrap;
}
.event > div {
  display: flex;
  flex-wrap: wrap;
  align-items: center;
  justify-content: space-between;
  gap: 0 1.5rem;
  max-width: 52rem;
  padding: .3rem .75rem;
  border: 1px solid var(--border);
  border-radius: var(--radius);
  background: var(--card);
}
.event > div > * { margin: 0; row-gap: 0 }
.event:has(+ .event)::before {
  content: "";
  position: absolute;
  inset-block: 2rem 0;
  inset-inline-start: calc(6.25rem - 1px);
  border-inline-start: 2px solid var(--border);
}
.marker {
  display: grid;
  place-items: center;
  height: 2rem;
  border-radius: 50%;
  background: var(--status);
  color: var(--background);
}

/* The chart of every badge */
.lane {
  display: grid;
  grid-template-columns: 4.5rem 9.5rem 1fr;
  align-items: center;
  gap: .5rem;
  padding-inline: .4rem;
  font-size: .8125rem;
}
.lane:hover, .lane.picked { background: var(--muted) }
.lane.axis {
  background: none;
  color: var(--muted-foreground);
  border-bottom: 1px solid var(--border);
}
.lane .tag { justify-self: start; padding-block: 0 }
.holder { overflow: hidden; text-overflow: ellipsis; white-space: nowrap }
.track { position: relative; isolation: isolate; height: 2rem }
.track > * { position: absolute; inset-block: 0 }
.tick {
  padding-left: .3rem;
  border-left: 1px solid var(--border);
  line-height: 2rem;
  white-space: nowrap;
}
.cursor {
  z-index: 2;
  border-left: 2px solid var(--foreground);
  translate: -1px;
  pointer-events: none;
}
.bar {
  container-type: inline-size;
  min-width: 2px;
  border-radius: .25rem;
  background: var(--status);
  color: var(--background);
}
.track > .bar { inset-block: .3rem }
.bar > span {
  display: block;
  padding-inline: .4rem;
  overflow: hidden;
  font-size: .75rem;
  line-height: 1.4rem;
  text-overflow: ellipsis;
  white-space: nowrap;
}
@container (max-width: 3rem) { .bar > span { display: none } }
.bar.is-to_clear { background: repeating-linear-gradient(-45deg, #e9a93a 0 3px, #e9a93a44 3px 6px) }
.bar.lapse { z-index: 1; outline: 2px solid var(--destructive); outline-offset: 1px }
.legend { --gap: 1.25rem; row-gap: .25rem; color: var(--muted-foreground); font-size: .8125rem }
.legend .bar { display: inline-block; width: 1.25rem; height: .7rem; margin-inline-end: .45rem }

/* On a phone, the nav is along the bottom, and each lane's bars go under its name. */
@media (max-width: 48rem) {
  nav a { position: relative }
  nav .count { position: absolute; top: 0; inset-inline-start: 58%; padding: 0 .35rem; font-size: .7rem }
  .lane { grid-template-columns: auto 1fr; row-gap: 0; padding-top: .4rem }
  .track { grid-column: 1 / -1 }
  .axis .tick:nth-child(even) { display: none }
}
