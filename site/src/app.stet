import ./views/chart { Chart }

view Page() {
  <div class="page light">
    <header class="masthead">
      <hgroup>
        <h1>"Daughters of an Alphabet"</h1>
        <p>"Invent a script, hand it down, and see what the scribes make of it."</p>
      </hgroup>
    </header>
    <main><Chart/></main>
  </div>
}
