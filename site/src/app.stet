import widgets/tooltips
import ./views/breakdown { ByRoom, BySize }
import ./views/day_panel { DayPanel }
import ./views/definitions { Definitions }
import ./views/dock { Dock }
import ./views/file_report { FileReport }
import ./views/heat_map { HeatMap }
import ./views/masthead { Masthead }
import ./views/overview { Overview }
import ./views/series_panel { SeriesPanel }
import ./views/trade_off { TradeOff }

view Page() {
  <main>
    <Masthead/>
    <FileReport/>
    <Overview/>
    <div class="charts"><HeatMap/><ByRoom/><BySize/></div>
    <div class="details"><SeriesPanel/><TradeOff/><DayPanel/><Definitions/></div>
    <Dock/>
  </main>
  <tooltips.Tooltips delay={150ms}/>
}
