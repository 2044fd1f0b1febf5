// The page: the stage that the GPU draws, and a panel beside it.
import widgets/toasts
import widgets/tooltips
import ./archive
import ./keys
import ./panel/controls { Dials, Transport }
import ./panel/help { Help }
import ./panel/logbook_view { OpenLogbook }
import ./panel/status { Status }
import ./panel/story { Story }
import ./panel/toolbox { Toolbox }
import ./stage_view { Stage }

view Page() {
  <main class="dark" on.keydown={keys.press(event)}>
    <Stage/>
    <aside>
      <div class="scroller">
        <div class="line">
          <h1>"Keep the Beam Together"</h1>
          <Help/>
        </div>
        <Story/>
        <Status/>
        if archive.chosen is some(record) {
          <OpenLogbook record={record}/>
        } else {
          <Toolbox/>
          <Dials/>
        }
      </div>
      <Transport/>
    </aside>
    <toasts.ToastList/>
    <tooltips.Tooltips/>
  </main>
}
