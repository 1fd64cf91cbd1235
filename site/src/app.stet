import ./state/desk
import ./views/stage { Stage }

view Page() {
  <main class="dark">
    <h1>{desk.case.name}</h1>
    <Stage/>
  </main>
}
