// How the routes list, show, save and remove the rows of any table.
import error
import format { Flat }
import json { Json }
import server/http { Response }
import server/store

pub type PageSize = Int where 1 <= it <= 200

// `from` is the `next` of the page before.
pub data Paging is http.Query { from: Text = "", limit: PageSize = 50 }

pub data Page<T, Cursor = Text> { items: List<T>, next: Cursor? }
pub Page<T: Json, Cursor: Json> is Json { writes_null = true }

// A row's fields, with its id beside them.
pub data Entry<T> { id: Text, row: Flat<T> }
pub Entry<T: Json> is Json

pub fn Entry.new<T>(id: Str, take row: T) -> Entry<T> { Entry { id, row: Flat(row) } }

// A row as it's sent to be saved. It may have its id beside it, as in an Entry.
pub type Sent<T> { id: Text?, row: Flat<T> }
pub Sent<T: Json> is Json { null_is_none = false }

// Returns the row, unless it was sent with another id than its path's.
pub fn Sent.row_for<T: Copy>(self, path_id: Str) -> T {
  if @id is some(id) and id != path_id {
    fail error.bad_request("The id in the body differs from the one in the path.")
  }

  @row.value
}

// Returns one page of these rows, with each as `to_item` shows it.
pub fn page<K: store.SavedKey, V: Copy + Owned, Item: Owned>(
  take rows: store.Iter<K, V>,
  paging: Paging,
  to_item: fn(K, V) -> Item,
) -> Page<Item> {
  require not rows.has_started

  found = rows.page(paging.from, paging.limit, (key, row) => to_item(key, row))
  Page { items: found.items, next: found.next }
}

pub fn list<K: store.SavedKey + Shown, V: Copy + Owned, By: store.Indexes<K, V>>(
  rows: store.Table<K, V, store.InMemory, By>,
  paging: Paging,
) -> Page<Entry<V>> {
  page(rows.all(), paging, (id, row) => Entry("{id}", row))
}

// Responds with 201 if the row is new, and 200 if it replaces another. It's shown with this id.
pub fn put_as<K: store.SavedKey, V: Copy + Owned + Json, By: store.Indexes<K, V>>(
  edit rows: store.Table<K, V, store.InMemory, By>,
  key: K,
  id: Str,
  row: V,
) -> Response {
  status: u16 = if rows.has(key) { 200 } else { 201 }
  rows.put(key, row)
  http.json_of(status, Entry(id, row))
}

// The same, for a row whose id is its whole key.
pub fn put<K: store.SavedKey + Shown, V: Copy + Owned + Json, By: store.Indexes<K, V>>(
  edit rows: store.Table<K, V, store.InMemory, By>,
  id: K,
  row: V,
) -> Response {
  put_as(edit rows, id, "{id}", row)
}

pub fn remove<K: store.SavedKey, V: Copy + Owned, By: store.Indexes<K, V>>(
  edit rows: store.Table<K, V, store.InMemory, By>,
  id: K,
) -> Response {
  if not rows.has(id) { fail error.not_found() }
  rows.remove(id)
  http.empty(204)
}

// Removes a row, and keeps it in `removed`.
pub fn retire<K: store.SavedKey, V: Copy + Owned, By: store.Indexes<K, V>>(
  edit rows: store.Table<K, V, store.InMemory, By>,
  edit removed: store.Table<K, V>,
  id: K,
) -> Response {
  removed.put(id, error.found(rows.get(id)))
  remove(edit rows, id)
}
