import ./views/landscape { Landscape }

view Page() {
  <main class="dark">
    <div class="stage">
      <Landscape/>
      <header><h1>"Room for Eight Memories"</h1></header>
    </div>
  </main>
}
