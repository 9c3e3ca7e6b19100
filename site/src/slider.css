.timeline {
  position: relative;
  margin-inline: 0.5rem;
  cursor: pointer;
  user-select: none;
  touch-action: none;
  -webkit-tap-highlight-color: transparent;
}

/* The first and last beats are at the very edges, so a press just past them counts too. */
.timeline::before { content: ""; position: absolute; inset: 0 -0.9rem; border-radius: 8px }
.timeline:focus-visible { outline: none }
.timeline:focus-visible::before { outline: 2px solid var(--moonlight); outline-offset: 2px }

/* A finger's events stay with what it first touched, and a mark or a tick may go during a drag. */
.caption, .track { pointer-events: none }

.caption {
  display: flex;
  justify-content: space-between;
  margin-inline: -0.5rem;
  font-size: 0.72rem;
  line-height: 1.2;
  font-variant-numeric: tabular-nums;
  color: var(--mist);
}

.caption :first-child { letter-spacing: 0.1em; text-transform: uppercase }

.track {
  position: relative;
  height: 2.25rem;
  background: linear-gradient(var(--line) 0 0) center / 100% 2px no-repeat;
}

.track span { position: absolute; top: 50%; translate: -50% -50% }
.tick { width: 1px; height: 8px; background: rgb(163 182 201 / 0.45) }
.thumb { width: 0.8rem; height: 0.8rem; border-radius: 50%; background: var(--moonlight); box-shadow: 0 0 0 1px var(--night) }

.track .stretch { left: 0; translate: 0 -50%; border-top: 3px solid var(--moonlight) }
.track .stretch.remembered { border-top: 2px dashed var(--mist) }

/* A crest rises above the line and a trough hangs below it. Each is solid once it's been played. */
.mark { width: 0.8rem; height: 0.6rem; border: 1.5px solid; background: currentColor }
.track .crest { translate: -50% calc(-100% - 0.45rem); border-radius: 1rem 1rem 0 0; color: var(--crest) }
.track .trough { translate: -50% 0.45rem; border-radius: 0 0 1rem 1rem; color: var(--trough) }
.mark.remembered { background: none }

/* A high contrast theme would drop the backgrounds that all of this is drawn with. */
@media (forced-colors: active) {
  .track {
    --line: CanvasText;
    --mist: CanvasText;
    --moonlight: CanvasText;
    --crest: CanvasText;
    --trough: CanvasText;
    --night: Canvas;
    forced-color-adjust: none;
  }

  .tick { background: CanvasText }

  /* The track is now as strong as the dashes, so it mustn't show between them. */
  .track .stretch.remembered { background: Canvas }
}
