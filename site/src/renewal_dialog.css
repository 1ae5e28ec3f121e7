p { margin: 0 }
.stack { --gap: 0.4rem }
