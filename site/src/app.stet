import ./toolbox { Toolbox }
import ./wall { Wall }

view Page() {
  <main>
    <Wall/>
    <Toolbox/>
  </main>
}
