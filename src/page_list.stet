// The list of finished pages: what's in it, which row is selected and how far it has scrolled.
import ./field
import ./game { PageNumber }
import ./record { Record }

// The field's first and last rows are kept for saying that there's more.
pub const screenful = field.rows - 2

// `selected` and `top` are positions in `pages`.
pub type PageList {
  pub readonly record: Frozen<Record>,
  pub readonly page_count: PageNumber,
  pub readonly pages: Frozen<List<PageNumber>>,
  pub readonly selected: Size,
  pub readonly top: Size,
}
  // The selection is always on the screen.
  claim @top <= @selected < @top + screenful and @selected < @pages.size
  claim every method { identical(@record, old @record) and @pages == old @pages }

pub fn PageList.new(
  take record: Record,
  page_count: PageNumber,
  open_page: PageNumber,
) -> PageList {
  claim identical(result.record.value, record) and result.page_count == page_count
  claim result.pages.is_sorted()
  claim every page: PageNumber { result.pages.has(page) == is_listed(record, page) }
  claim result.selected_page()
    == if is_listed(record, open_page) { open_page } else { record.bookmark }

  var pages = record.bests.keys()
  pages.push_unique(record.bookmark)
  pages.sort()
  selected =
    pages.find(open_page) else pages.find(record.bookmark) else panic("the bookmark is listed")
  top = nearest_top(selected - screenful / 2, pages.size)
  PageList { record: Frozen.of(record), page_count, pages: Frozen.of(pages), selected, top }
}

spec fn is_listed(record: Record, page: PageNumber) -> Bool {
  record.bests.has(page) or page == record.bookmark
}

// The list doesn't scroll past either end.
fn nearest_top(wanted: Int, rows: Size) -> Size { max(min(wanted, rows - screenful), 0) }

pub fn PageList.selected_page(self) -> PageNumber { @pages[@selected] }

pub fn PageList.visible_pages(self) -> [PageNumber] { @pages[@top..].first_items(screenful) }

pub table Step | rows: Int {
  up           | -1
  down         | 1
  page_up      | -screenful
  page_down    | screenful
}

pub fn PageList.move(edit self, step: Step) {
  claim @selected == max(0, min(old @selected + step.rows, @pages.size - 1))

  selected = (@selected + step.rows).clamp(0, @pages.size - 1)
  is_in_sight = @top <= selected < @top + screenful
  top = if is_in_sight { @top } else { nearest_top(@top + step.rows, @pages.size) }
  (@selected, @top) = (selected, top)
}
