form { display: grid; grid-template-columns: 1fr auto; gap: 0.3rem 0.5rem; align-items: end }
form > button { align-self: end }
.ready { display: grid; gap: 0.3rem }
.ready p { grid-column: 1 / -1; display: flex; gap: 0.5rem; align-items: center; justify-content: space-between; margin: 0; font-size: 0.88rem }
.waiting { justify-self: start }
