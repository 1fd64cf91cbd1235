import widgets/toasts
import ./state/desk
import ./views/board { Board }
import ./views/passengers { Passengers }
import ./views/stage { Stage }

view Page() {
  <main class="dark">
    <h1>{desk.case.name}</h1>
    <Stage/>
    <div class="workbench">
      <Passengers/>
      <Board key={desk.case.number}/>
    </div>
    <toasts.ToastList/>
  </main>
}
