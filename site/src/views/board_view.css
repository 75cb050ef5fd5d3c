/* A tall board is kept narrow enough to fit the window. */
.stage :global(.zoomable) {
  position: static;
  width: min(100%, max(20rem, (100dvh - 19.5rem) * var(--aspect)));
  margin-inline: auto;
  overflow: visible;
}

/* The zoom buttons go at the end of the hint's line, where they cover no holes. */
.stage { position: relative }
.stage :global(.zoomable-buttons) { inset: calc(100% + 0.3rem) 0 auto auto }
#board { display: block; width: 100%; user-select: none; touch-action: none }
.open-holes { fill: none; stroke: #9ff3e4; stroke-width: 5; stroke-linecap: round; opacity: 0.75 }

.hint { display: flex; align-items: center; gap: 0.4rem; min-height: 1.6rem; margin: 0; padding-right: 7rem; font-size: 0.9rem }
.hint:has(.danger, .success) { font-weight: 600 }

/* The tools fade while holes are being blocked, so that the holes behind them show. */
.blocking { cursor: crosshair }
.blocking :global(.tool), .blocking :global(.pins) { opacity: 0.35; cursor: inherit }
