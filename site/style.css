@import "stet/look";

@palette { color: #7fa8d6; buttons: ink }

:root {
  --night: #060d14;
  --moonlight: #f6efd9;
  --mist: #a3b6c9;
  --crest: #ffc45c;
  --trough: #68deff;
  --firefly: #cdff82;
  --line: rgb(163 182 201 / 0.22);
  --serif: "Iowan Old Style", "Palatino Linotype", Palatino, Georgia, "Liberation Serif", serif;
  --font-heading: var(--serif);
  --radius: 12px;
  color-scheme: dark;
}

body, .night {
  background: var(--night);
  color: var(--moonlight);
}

/* The pond takes all the height that there is, and the words and buttons stand beside it. */
.night {
  --stage: min(100dvh, 100vw - 25rem);
  display: grid;
  grid-template:
    "stage masthead" auto
    "stage ." 1fr
    "stage heading" auto
    "stage advice" auto
    "stage figures" auto
    "stage timeline" auto
    "stage controls" auto
    "stage ." 1.3fr
    / var(--stage) 21rem;
  gap: 0 1rem;
  justify-content: center;
  min-height: 100dvh;
  padding-inline-end: 2rem;
  overflow-x: clip;
}

.night :is(h1, h2, .heading p, .best) { margin: 0 }

.stage {
  grid-area: stage;
  position: relative;
  align-self: center;
  width: var(--stage);
  aspect-ratio: 1;
  user-select: none;
  touch-action: manipulation;
  -webkit-tap-highlight-color: transparent;
}

.stage canvas { position: absolute; inset: 0; width: 100%; height: 100% }

.squares { position: absolute; display: grid; grid-auto-rows: 1fr }
.squares [role="row"] { display: grid; grid-auto-flow: column; grid-auto-columns: 1fr }
.squares .open { cursor: pointer }
.squares :focus-visible { border-radius: 50%; outline: 2px solid var(--moonlight); outline-offset: 0 }

/* This lies over the bank, so that nothing moves under a finger when it goes. */
.notice {
  position: absolute;
  inset: auto 0 88%;
  width: fit-content;
  margin: 0 auto;
  padding: 0.2em 0.7em;
  border: 1px solid var(--crest);
  border-radius: var(--radius);
  background: var(--night);
  font: min(1.1rem, var(--stage) / 26, 3.9vw) / 1.3 var(--serif);
  pointer-events: none;
}

.masthead { grid-area: masthead; display: flex; align-items: center; padding-top: 1.25rem }

.masthead h1 {
  flex: 1;
  font: italic 400 1rem/1.2 var(--serif);
  letter-spacing: 0;
  color: var(--mist);
}

.menu { display: flex; margin-inline-end: -0.5rem }
.menu button { padding-inline: 0.5rem; color: var(--mist) }

.heading { grid-area: heading }
.heading p, .figures dt { font-size: 0.72rem; letter-spacing: 0.1em; text-transform: uppercase; color: var(--mist) }
.heading h2 { font: 400 2.15rem/1.25 var(--serif); letter-spacing: 0 }

/* The advice keeps its height whatever it says, so that the buttons never move under a finger. */
.advice {
  grid-area: advice;
  min-height: 6.2em;
  margin: 0.75rem 0 0;
  font: 1.1rem/1.45 var(--serif);
  color: #cfdae4;
}

.figures {
  grid-area: figures;
  display: grid;
  grid-template-columns: repeat(4, 1fr);
  gap: 0;
  margin: 0 0 1rem;
  padding-block: 0.8rem;
  border-block: 1px solid var(--line);
  text-align: center;
}

.figures div { display: block }
.figures dd { margin: 0; font: 1.7rem/1.2 var(--serif); font-variant-numeric: lining-nums tabular-nums }
.figures .over { color: #ff9f8a }

/* The gap keeps a press that's just past the timeline's end off the button, which can't be undone. */
.planning { grid-area: timeline; display: grid; grid-template-columns: 1fr 3.5rem; gap: 0.9rem }
.removal { display: grid; touch-action: manipulation }

.removal button {
  flex-direction: column;
  gap: 0.15rem;
  padding: 0;
  font-size: 0.72rem;
  line-height: 1.1;
  white-space: normal;
  color: var(--mist);
}

.controls { grid-area: controls; display: grid; gap: 0.6rem; margin-top: 0.8rem; touch-action: manipulation }
.waves { display: grid; grid-template-columns: 1fr 1fr; gap: 0.6rem }
.tools { display: grid; grid-template-columns: 1fr 1fr 1.4fr 1.25fr }
.tools button { gap: 0.3rem; min-height: 2.75rem; padding-inline: 0; color: var(--mist) }
.tools .urged { color: var(--firefly) }

.wave, .wait, .next, .best { min-height: 3.25rem; font-size: 1rem }
.wave { border: 1px solid var(--line); background: none; color: var(--mist) }
.wave:has(.crest) { --wave: var(--crest) }
.wave:has(.trough) { --wave: var(--trough) }

.wave[aria-pressed="true"] {
  border-color: var(--wave);
  box-shadow: inset 0 0 0 1px var(--wave);
  background: color-mix(in srgb, var(--wave) 13%, transparent);
  color: var(--moonlight);
}

.best { display: flex; gap: 0.6rem; align-items: center; justify-content: center; color: var(--mist) }

button.primary { background: var(--moonlight); color: var(--night) }
button.primary:hover { background: white }

.ring { width: 1.7rem; height: 1.7rem; flex: none; stroke-linejoin: round }
.ring.crest { fill: var(--crest); stroke: var(--crest) }
.ring.trough { fill: none; stroke: var(--trough) }
.ring .stem { fill: none; stroke: #7deb6e; stroke-width: 1.5; stroke-linecap: round }

.moon { width: 1.6rem; height: 1.6rem; flex: none; fill: var(--moonlight) }
.moon .rim { fill: none; stroke: var(--mist); stroke-opacity: 0.55 }

dialog { border: 1px solid var(--line); background: #0c1826; color: var(--moonlight) }
dialog h3 { font: italic 400 1.1rem var(--serif); color: var(--mist) }
dialog::backdrop { background: rgb(3 8 14 / 0.7) }

/* On a tall screen the pond goes in the middle, and its bank runs off the sides. */
@media (max-aspect-ratio: 1.15), (max-width: 40rem) {
  .night {
    --stage: min(120vw, max(100dvh - 22rem, 18rem));
    grid-template:
      "masthead" auto
      "heading" auto
      "stage" 1fr
      "advice" auto
      "figures" auto
      "timeline" auto
      "controls" auto
      / minmax(0, 30rem);
    padding: 0 1rem 0.5rem;
  }

  .stage { justify-self: center; margin-block: -0.75rem }
  .masthead, .heading, .advice { z-index: 1 }
}

/* Where there's little height to spare, the words and buttons are packed closer. */
@media (max-aspect-ratio: 1.15), (max-width: 40rem), (max-height: 33rem) {
  .masthead { padding-top: 0.4rem }
  .heading h2 { font-size: 1.5rem }
  .advice { min-height: 4.4em; margin: 0; font-size: 1rem; line-height: 1.35 }
  .figures { margin-bottom: 0.4rem; padding-block: 0.3rem }
  .figures dd { font-size: 1.25rem }
  .controls { grid-template-columns: 2fr 1.05fr; gap: 0.1rem 0.4rem; margin-top: 0.4rem }
  .waves { gap: 0.4rem }
  .wave, .wait, .next, .best { min-height: 2.75rem }
  .wave, .wait { padding-inline: 0.4rem; font-size: 0.95rem }
  .best { flex-direction: column; gap: 0.1rem; font-size: 0.85rem; line-height: 1.1 }
  .tools { grid-column: 1 / -1 }
}

/* A high contrast theme doesn't recolor a drawing or a chosen button, and ours suit a dark page. */
@media (forced-colors: active) {
  .wave[aria-pressed="true"] { --wave: Highlight; background: Highlight; color: HighlightText }
  .ring, .moon { --crest: currentColor; --trough: currentColor; --moonlight: currentColor }
  .ring .stem, .moon .rim { stroke: currentColor; stroke-opacity: 1 }

  /* The pond stays dark in any theme, so the focus on it has to stay light. */
  .squares { forced-color-adjust: none }
}
