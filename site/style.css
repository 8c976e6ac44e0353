@import "stet/look";

@palette { color: #2d5f73; gray: warm }

/* Many residents are older, so the type and the controls are larger than usual. */
:root {
  --font-size: 1rem;
  --spacing: 4.5px;
  --radius: 10px;
  --font-heading: Charter, "Bitstream Charter", "Iowan Old Style", Georgia, serif;
  --background: light-dark(#faf8f4, #141311);
}

h1, h2, h3 { font-family: var(--font-heading); overflow-wrap: anywhere }
h1 { font-size: 1.85rem }
h2 { font-size: 1.3rem }
.screen { max-width: 66rem }
.screen > section { padding-top: 1.5rem; border-top: 1px solid var(--border) }
.screen > section > h2 { margin-bottom: 1rem }
.screen p.empty { max-width: none; padding: 2.5rem 1.5rem; border: 1px dashed var(--border); border-radius: 16px }
dialog [role=combobox] { width: 100% }
.screen td { white-space: normal }
.screen td .check-in { display: block }
.short-form { max-width: 28rem }

.crisis { margin: 2rem auto 0; padding: 1rem; color: var(--muted-foreground); font-size: .875rem; text-align: center; text-wrap: balance }

/* Signing in */
.welcome { display: grid; gap: 2rem 4rem; align-content: center; max-width: 64rem; min-height: 85dvh; margin-inline: auto; padding: 2rem 1.25rem }
.welcome h1 { font-size: clamp(1.7rem, 4vw, 2.6rem); line-height: 1.15 }
.wordmark { display: flex; gap: .5rem; align-items: center; color: var(--primary-text); font-size: 1.15rem; font-weight: 600 }
@media (width > 52rem) {
  .welcome { grid-template-columns: 1fr 24rem }
  .welcome .sign-in { grid-area: 1 / 2 / 3; align-self: center }
}
.steps { display: grid; grid-template-columns: repeat(auto-fit, minmax(17rem, 1fr)); gap: 1.25rem 2rem; padding: 0; list-style: none; counter-reset: step }
.steps li { position: relative; margin: 0; padding-inline-start: 3rem; color: var(--muted-foreground); counter-increment: step }
.steps li::before { content: counter(step); position: absolute; inset-inline-start: 0; display: grid; place-items: center; width: 2.1rem; height: 2.1rem; border-radius: 50%; background: var(--primary); color: var(--primary-foreground); font-weight: 600 }
.steps strong { display: block; color: var(--foreground) }
.sign-in { width: 100%; max-width: 24rem; margin-inline: auto }
/* An open dialog doesn't inherit its visibility. */
.signed-out, .signed-out * { visibility: hidden }
.sign-in-again { width: 26rem; border: 0; background: none; box-shadow: none }
.sign-in-again[open] { display: grid; gap: 1rem }
.sign-in-again > .row { order: -1 }
.sign-in-again::backdrop { background: var(--background) }

/* Home */
.mediations { display: grid; grid-template-columns: repeat(auto-fill, minmax(min(22rem, 100%), 1fr)); gap: 1rem; padding: 0; list-style: none }
.mediations > li { position: relative; display: flex; flex-direction: column; gap: .3rem; margin: 0 }
.mediations > li:hover { border-color: var(--primary) }
.mediations > .closed { background: none; box-shadow: none; color: var(--muted-foreground) }
.to-do { --gap: .4rem; margin-top: .5rem }
.to-do:empty { display: none }
.mediations p { margin: 0 }
.mediations a { color: inherit; text-decoration: none }
.mediations a::after { content: ""; position: absolute; inset: 0 }

/* A mediation. What's private is sand colored, and what both residents see is blue. */
:root {
  --private: light-dark(#f3ead8, #2e281c);
  --private-text: light-dark(#654b16, #e5cf9f);
  --shared: light-dark(#e4eff3, #172a32);
}
.not-closed { flex-basis: 100%; max-width: none }
[role=tablist] { overflow-x: auto }
[role=tab] { white-space: nowrap }
.count { min-width: 1.35rem; padding-inline: .35rem; border-radius: 1rem; background: var(--primary); color: var(--primary-foreground); font-size: .8rem; line-height: 1.35rem; text-align: center }

/* On a phone each tab's icon goes above its name, so that all of them fit. */
@media (width < 46rem) {
  [role=tablist] { gap: 0; align-items: stretch }
  [role=tab] { position: relative; flex: 1 1 0; flex-direction: column; justify-content: start; gap: .2rem; min-width: min-content; height: auto; padding: .5rem .15rem; font-size: .85rem; line-height: 1.15; white-space: normal }
  .count { position: absolute; top: 0; inset-inline-start: calc(50% + .5rem) }
}

.panel:not([hidden]) { display: flex; flex-direction: column; gap: 1rem }
.panel p { max-width: none; margin: 0 }
.audience { display: flex; gap: .6rem; padding: .65rem 1rem; border-radius: var(--radius); background: var(--shared); color: var(--primary-text) }
.audience svg { flex: none; margin-top: .2em }
.audience.private { background: var(--private); color: var(--private-text) }

.message { display: grid; gap: .6rem; width: min(44rem, 94%); padding: 1rem; border: 1px solid var(--border); border-radius: 4px 16px 16px; background: var(--card) }
.message.mine { align-self: end; border-radius: 16px 4px 16px 16px }
.byline { display: flex; gap: .6rem; align-items: center }
.byline > div { display: flex; flex-wrap: wrap; gap: 0 .6rem; align-items: baseline }
.words { white-space: pre-wrap; overflow-wrap: anywhere }
.composer textarea { min-height: 6rem }
:is(.composer, #report) fieldset { display: grid; gap: .5rem; padding: 0; border: 0 }

/* A draft has a dashed edge until it has crossed over. */
.draft { display: grid; gap: .7rem; padding-top: .8rem; border-top: 1px solid var(--border) }
.draft .status { white-space: normal; font-weight: 500 }
.draft textarea { min-height: 5rem }
:is(.message, .term):has(.your-turn) { border-color: var(--primary); box-shadow: 0 0 0 1px var(--primary) }
.wording { padding: .8rem 1rem; border: 1px dashed var(--muted-foreground); border-radius: var(--radius) }
.crossed { border: 1px solid transparent; background: var(--shared) }
.wording, .crossed > .words { font-family: var(--font-heading); font-size: 1.1rem }

/* Terms and the agreement */
.term { display: grid; gap: .7rem }
.term > *, .message > *, .draft > * { margin: 0 }
.term.agreed { background: color-mix(in srgb, var(--success) 5%, var(--card)) }
.term .status { white-space: normal }
.term-wording { font-family: var(--font-heading); font-size: 1.25rem; line-height: 1.4 }
.stances { display: grid; grid-template-columns: repeat(auto-fit, minmax(14rem, 1fr)); gap: .6rem }
.stances > div { padding: .6rem .9rem; border-radius: var(--radius); background: var(--muted) }
.awaited { font-weight: 500 }
.agreement { display: grid; gap: .5rem; justify-items: center; padding: clamp(1.25rem, 5vw, 3rem); text-align: center }
.agreement > * { margin: 0 }
.agreement > svg { width: 2.5rem; height: 2.5rem; color: var(--primary-text) }
.agreement h2 { font-size: 1.6rem }
.agreement dl { display: block; width: 100%; margin-top: 1.25rem; text-align: start }
.agreement dl > div { display: block; padding-block: 1rem; border-top: 1px solid var(--border); break-inside: avoid }
.agreement dt { color: var(--muted-foreground); font-size: .875rem }

@media print {
  .not-printed, .audience, .crisis, [role=tablist], .shell > header, .screen > header { display: none }
}
