.app { display: grid; grid-template: auto minmax(0, 1fr) / 100%; height: 100dvh }
main { min-width: 0; min-height: 0 }
