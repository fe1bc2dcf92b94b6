import ./record { Finish }

fn record_of(pages: [Int]) -> Record {
  var record = Record.new()
  for page in pages { record.add(Finish { page, speed: 100, is_last_page: false }) }
  record
}

test "the list has the finished pages and the bookmark's, once each and in order" {
  expect PageList.new(record_of([]), 20, 1).pages.value == [1]
  expect PageList.new(record_of([10, 2, 4]), 20, 1).pages.value == [2, 4, 5, 10]
  expect PageList.new(record_of([10, 9]), 20, 1).pages.value == [9, 10]
}

test "the selection starts on the open page if that's listed, or else on the bookmark" {
  (open_page, selected) = each((2, 2), (10, 10), (5, 5), (3, 5))
  expect PageList.new(record_of([10, 2, 4]), 20, open_page).selected_page() == selected
}

test "the selection stops at the ends, and stays on a screen that's as full as it can be" (
  finished: u8,
  start: u8,
  steps: List<Step>,
) {
  last = Int(finished) + 1
  var page = 1 + Int(start) % last
  var list = PageList.new(record_of(List.filled_by(finished, index => index + 1)), 300, page)
  for step in steps {
    list.move(step)
    page = match step {
      :up => max(page - 1, 1)
      :down => min(page + 1, last)
      :page_up => max(page - 17, 1)
      :page_down => min(page + 17, last)
    }

    expect list.selected_page() == page
    expect list.visible_pages().has(page) and list.visible_pages().size == min(last, 17)
  }
}
