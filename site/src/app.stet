import ./wall { Wall }

view Page() {
  <main>
    <Wall/>
  </main>
}
