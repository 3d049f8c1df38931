// A list that grows with a day's claims, drawn a page at a time so that the browser doesn't freeze.
import page
import extra/data_table/pagination { Pagination }

// `part` draws one page's items, and a list that fits on one has nothing around it. `noun` says
// what they are. It goes back to the first page when `is_filtered` changes.
pub view Paged<T: Copy + Owned>(
  items: List<T>,
  size: Int,
  noun: Str,
  part: view(List<T>),
  is_filtered: Bool = false,
) {
  var top_id: HtmlName = "pages-{page.uuid()}"
  var chosen = 1
  live pages = max(1, items.size.ceil_div(size))
  live number = @chosen.clamp(1, @pages)  // It may have been typed, or the list may have shrunk.
  live first = (@number - 1) * size
  live end = min(@first + size, items.size)
  live position =
    "{(@first + 1).with_commas()}–{@end.with_commas()} of {items.size.with_commas()} {noun}"

  task start_over {
    restart on is_filtered

    @chosen = 1
  }

  if @pages > 1 {
    <div class="row above" id={@top_id} tabindex="-1">
      <span class="muted" role="status">{@position}</span>
      <Pagination
        class="end"
        page={@number}
        page_count={@pages}
        label="Pages of {noun}"
        on.change={@chosen = value}
      />
      // The buttons only reach the ends and the nearest pages.
      if @pages > 7 {
        <label class="row muted">
          "Go to page"
          <input type="number" min="1" max={@pages} value={@number} on.change={@chosen = value}/>
        </label>
      }
    </div>
  }
  part(items[@first..@end])
  if @pages > 1 {
    <div class="row">
      <span class="muted">{@position}</span>
      <Pagination
        class="end"
        page={@number}
        page_count={@pages}
        label="Pages of {noun}, below them"
        on.change={
          @chosen = value
          Window.scroll_into_view(@top_id)
          Window.focus(@top_id)
        }
      />
    </div>
  }
}
