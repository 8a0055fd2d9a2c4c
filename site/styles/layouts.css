/* Where the stage, the dock and the side panel go. They hold the map, the plan and the log.

   Each screen gets just one of three layouts. ending.css and news.css use the same queries.

                        under 40rem wide   40 to 52rem   52 to 70rem   70rem or wider
     36rem or taller    stacked            stacked       desktop       desktop
     under 36rem tall   stacked            sideways      sideways      desktop          */

.game { display: grid }
.stage { grid-area: stage }

.dock { grid-area: dock; display: grid; gap: 0.4rem; padding: 0.5rem 1rem; background: var(--panel) }

.side-panel {
  grid-area: side;
  display: flex;
  flex-direction: column;
  gap: 0.7rem;
  min-height: 0;
  padding: 1rem 1rem 0;
  background: var(--panel);
}

/* Desktop. The plan is under the map, the log is beside them, and the page doesn't scroll. */
@media (width >= 70rem), (width >= 52rem) and (height >= 36rem) {
  .game {
    grid-template: "stage side" minmax(12rem, 1fr) "dock side" auto / minmax(0, 1fr) 21rem;
    height: 100dvh;
  }

  .dock { border-top: 1px solid var(--line) }
  .side-panel { border-left: 1px solid var(--line) }
}

/* Stacked, as on an upright phone. The map and the plan fill the screen, and the log is below them. */
@media (width < 40rem), (width < 52rem) and (height >= 36rem) {
  .game {
    --dock-height: 19rem;
    --above-dock: calc(100svh - var(--dock-height));
    --stage-wanted: var(--above-dock);
    --stage-height: max(16rem, var(--stage-wanted));
    grid-template: "stage" var(--stage-height) "dock" auto "side" auto / minmax(0, 1fr);
  }

  .dock, .side-panel { border-top: 1px solid var(--line) }

  /* Buttons are taller on a touch screen. */
  @media (pointer: coarse) {
    .game { --dock-height: 19.75rem }
  }
}

/* Sideways, as on a phone that's held so. The plan is beside the map, and the log is below them. */
@media (40rem <= width < 70rem) and (height < 36rem) {
  .game { grid-template: "stage dock" minmax(100svh, auto) "side side" auto / minmax(0, 1fr) min(50%, 26rem) }

  .dock {
    grid-template-rows: auto auto 1fr;
    align-items: end;
    padding-inline: 0.75rem;
    border-left: 1px solid var(--line);
  }

  .side-panel { border-top: 1px solid var(--line) }
}
