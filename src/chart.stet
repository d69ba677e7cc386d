// Puts the whole picture together.
import markup
import ./cycles { Cycle, Walk }
import ./geometry { Rect }
import ./ledger { Ledger }
import ./plots { Plot }
import ./svg

const page = Rect { left: 0, top: 0, right: 16_000, bottom: 11_000 }

pub fn draw(ledger: Ledger, cycle: Cycle) -> Text {
  plot = Plot.of(Walk.of(ledger, cycle).trail, page.grown(-1000))
  picture: Html = """
    <svg xmlns="http://www.w3.org/2000/svg" width="{page.right / 10}" height="{page.bottom / 10}" viewBox="0 0 {page.right} {page.bottom}">
    {svg.filled(page, "#2f3a42")}<path d="{svg.line_through(plot.points)}" fill="none" stroke="white" stroke-width="25"/>
    </svg>

    """
  picture.xml()
}
