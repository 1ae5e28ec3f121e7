p { margin: 0 }
.stack { --gap: 0.4rem }
.outlook { color: var(--conflict); font-size: 0.88rem; font-weight: 600; line-height: 1.35 }
.outlook.fits { color: var(--fits) }
.outlook.at-risk { color: var(--risk) }
