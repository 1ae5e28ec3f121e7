.app { display: grid; grid-template: auto minmax(0, 1fr) / minmax(0, 1fr) 21.5rem; height: 100dvh }
main { display: grid; grid-template: auto minmax(0, 1fr) / 100%; min-width: 0; min-height: 0 }

/* On a narrow screen, everything is in one column and the page scrolls. app.stet has this width too. */
@media screen and (max-width: 860px) {
  .app { display: block; height: auto }
  main { display: block }
  .short-board { height: max(15rem, 32svh); border-bottom: 1px solid var(--border) }
}
