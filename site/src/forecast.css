.forecast { grid-column: 1 / -1; color: var(--fits); font-size: 0.88rem; font-weight: 600 }
.forecast.at-risk { color: var(--risk) }
.forecast.impossible { color: var(--conflict) }
.outlook { color: var(--conflict); font-size: 0.88rem; font-weight: 600; line-height: 1.35 }
.outlook.fits { color: var(--fits) }
.outlook.at-risk { color: var(--risk) }
