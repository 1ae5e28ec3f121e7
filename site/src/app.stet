// Permits Before They Expire: a planner that finds the window for ordering each document.
import ./desk
import ./timeline { Timeline }

view Page() {
  <main>
    <h1>{desk.plan.name}</h1>
    <Timeline/>
  </main>
}
