// How a list is asked for and sent, a page at a time.
import error
import json { Json }
import server/http
import server/store

pub type PageSize = Int where 1 <= it <= 500

// `from` is the `next` of the page before.
pub data Wanted { from: Text = "", limit: PageSize = 100 }
pub Wanted is http.Query

pub data Listing<T> { items: List<T>, next: Text? }
pub Listing<T: Json> is Json { writes_null = true }

pub fn listing<T: Owned>(take page: store.Page<T>) -> Listing<T> {
  store.Page { items, next } = take page
  Listing { items, next }
}

// Makes a page from `size` things that are stored in batches. `read_batch` returns an item for each
// thing in a batch, or none to leave it out. The cursor is a position among the things.
pub fn Wanted.page_of_batches<T: Copy + Owned>(
  self,
  size: Int,
  batch_size: Int,
  read_batch: fn(Int) -> List<T?> fails error.Error,
) -> Listing<T> {
  start = (if @from.is_empty() { some(0) } else { @from.to_int() }) else fail bad_cursor()
  if not 0 <= start < size { fail bad_cursor() }

  var items = List<T>()
  for batch in start / batch_size..size.ceil_div(batch_size) {
    for offset, found in read_batch(batch) {
      at = batch * batch_size + offset
      item = found else continue
      if at < start { continue }
      if items.size == @limit { return Listing { items, next: "{at}" } }
      items.push(item)
    }
  }

  Listing { items, next: none }
}

// Makes a page from a list that's all at hand, and isn't empty.
pub fn Wanted.page_of<T: Copy + Owned>(self, all: [T]) -> Listing<T> {
  @page_of_batches(all.size, all.size, _ => all.map(item => some(item)))
}

fn bad_cursor() -> error.Error {
  error.with_field(error.bad_request("that isn't the next of an earlier page"), "from")
}
