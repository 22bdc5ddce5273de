import io
import ./layout { Columns, Layout }
import ./pager { Pager }

// Four entries fill a page and none is spare, so a few baskets make a deep tree or a full one.
pub fn tiny_layout(pages: Size, columns: Columns = 2) -> Layout {
  page_bytes = layout.page_head_bytes + 4 * layout.entry_bytes(columns)
  allowance = layout.first_page_at + pages * page_bytes
  layout.plan_with_pages(allowance, columns, 0, page_bytes) else panic("too few pages")
}

pub fn tiny_pager(pages: Size) -> Pager { Pager(io.open_to_write("store"), tiny_layout(pages)) }
