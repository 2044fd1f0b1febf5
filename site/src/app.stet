// The page: the stage that the GPU draws, and a panel beside it.
import widgets/toasts
import widgets/tooltips
import ./archive
import ./keys
import ./operator
import ./panel/controls { Dials, Transport }
import ./panel/help { Help }
import ./panel/logbook_view { OpenLogbook }
import ./panel/status { Status }
import ./panel/story { Story }
import ./panel/toolbox { Toolbox }
import ./stage_view { Stage }
import ./workshop

view Page() {
  <main class="dark" class.past={archive.shown is not none} on.keydown={keys.press(event)}>
    <Stage/>
    <aside>
      <div class="scroller">
        <div class="line">
          <h1>"Keep the Beam Together"</h1>
          <Help/>
        </div>
        <Story/>
        if archive.chosen is some(record) and archive.shown is some(shown) {
          <OpenLogbook record={record} shown={shown}/>
        } else {
          <Status track={workshop.track} optics={workshop.optics} now={operator.latest}/>
          <Toolbox/>
          <Dials/>
        }
      </div>
      <Transport/>
    </aside>
    <toasts.ToastList/>
    <tooltips.Tooltips popup_class="tip"/>
  </main>
}
