import widgets/toasts
import ./state/desk
import ./views/board { Board }
import ./views/briefing { Briefing }
import ./views/notebook { Notebook }
import ./views/passengers { Passengers }
import ./views/stage { Stage }

view Page() {
  <main class="dark">
    <Briefing/>
    <Stage/>
    <div class="workbench">
      <Passengers/>
      <Board key={desk.case.number}/>
    </div>
    <Notebook/>
    <toasts.ToastList/>
  </main>
}
