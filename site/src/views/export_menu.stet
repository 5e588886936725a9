// The ways to take the pages away. A table that doesn't fit can't leave, since the edge of the
// paper would cut its figures.
import browser
import icons { Icon }
import widgets/menus
import ../desk
import ../files/latex { to_latex }

pub view ExportMenu() {
  live is_unfit = desk.layout.fit != :fits

  task listen { size_paper_for_printing() }

  <menus.Menu aria-label="Export" class.primary={not @is_unfit}>
    view label() {
      <Icon name={icons.printer}/> <span class="wide-only">"Export"</span> <Icon
        name={icons.chevron_down}
        class="wide-only"
      />
    }
    <menus.MenuItem disabled={@is_unfit} on.click={Window.print()}>
      "Print, or save as PDF…"
    </menus.MenuItem>
    <menus.MenuItem disabled={@is_unfit} on.click={download_latex()}>
      "Download as LaTeX"
    </menus.MenuItem>
    if @is_unfit {
      <p class="hint">"Make the table fit first, so that no figure is cut off."</p>
    }
  </menus.Menu>
}

fn download_latex() {
  Files.download(File([to_latex(desk.dataset, desk.layout, desk.book)], "table.tex"))
}

// Only a style sheet can tell the printer the size of the paper.
fn size_paper_for_printing() {
  window.on_beforeprint(_ => {
    paper = desk.book.paper()
    styles = CSSStyleSheet()
    styles.replace_sync("@page \{ size: {paper.width}mm {paper.height}mm; margin: 0 }")
    document.adopted_style_sheets = [styles]
  })
}
