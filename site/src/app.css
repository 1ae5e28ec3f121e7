.app { display: grid; grid-template: auto minmax(0, 1fr) / minmax(0, 1fr) 21.5rem; height: 100dvh }
main { display: grid; grid-template: auto minmax(0, 1fr) / 100%; min-width: 0; min-height: 0 }
