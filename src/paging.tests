// The numbers below 10 that are multiples of `step`, from batches of four.
fn multiples(step: Int, wanted: Wanted) -> Listing<Int> {
  wanted.page_of_batches(10, 4, batch => {
    List.filled_by(min(4, 10 - batch * 4), offset => {
      number = batch * 4 + offset
      if number % step == 0 { some(number) } else { none }
    })
  })
}

test "pages of any size have every item once, in order" {
  (step, limit) = (each(1, 3, 20), each(1..12))
  var seen = List<Int>(), from = ""
  loop {
    page = multiples(step, Wanted { from, limit })
    expect page.items.size == limit or (page.next is none and 0 < page.items.size < limit)
    seen.extend(page.items)
    from = page.next else break
  }

  expect seen == List.filled_by(10, n => n).filter(n => n % step == 0)
}

test "a cursor that no page gave is refused" {
  expect multiples(1, Wanted { from: each("-1", "10", "x") }) fails error.Error { status: 400, .. }
}
