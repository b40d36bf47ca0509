import ./views/table { Table }
import ./views/temperament_panel { TemperamentPanel, WolfReport }

view Page() {
  <main class="dark">
    <div class="room">
      <header class="intro">
        <h1>"Where the Wolf Sits"</h1>
        <p>
          "Twelve pure fifths overshoot the octave, and someone has to swallow the excess. "
          <b>"Play a chord, then drag a note, or the wolf."</b>
        </p>
        <WolfReport/>
      </header>
      <div class="stage"><Table/></div>
      <div class="history"><TemperamentPanel/></div>
    </div>
  </main>
}
