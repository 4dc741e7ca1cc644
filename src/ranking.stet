// Cuts pages from a list that's worked out, and not stored. A page is a stretch of ranks and not of
// positions, so an item that comes or goes moves no other to another page.
import server/http
import ./records { Page }

// Each page takes as long as working out the whole list, so a long list needs few pages.
pub type LongPageSize = Int where 1 <= it <= 50_000

// `from` is the `next` of the page before.
pub data RankPaging<Rank> { from: Rank?, limit: LongPageSize = 50 }
pub RankPaging<Rank: http.Query> is http.Query

// A rank has to come from its item alone, and no two items of a list may share one.
pub trait Ranked: Copy + Owned + Equal {
  type Rank: Ordered + Copy + Owned
  rank(self) -> Self.Rank uses nothing
}

// The rank is after `from`, and isn't after `through`. None leaves that end open.
fn is_between<R: Ordered>(rank: R, from: R?, through: R?) -> Bool {
  (from is not some(first) or first < rank) and (through is not some(last) or rank <= last)
}

// `items` has just those of `all` that rank after `from` and up to `through`, each once.
spec fn is_stretch_of<T: Ranked>(items: [T], all: [T], from: T.Rank?, through: T.Rank?) -> Bool {
  items.all_distinct(item => item.rank())
    and (every item in items { all.has(item) and is_between(item.rank(), from, through) })
    and every item in all {
      not is_between(item.rank(), from, through) or items.has(item)
    }
}

// The page has the first `limit` items that rank after `from`, in order. `next` is the rank of its
// last item, or none if that ends the list.
pub spec fn is_page_of<T: Ranked>(
  page: Page<T, T.Rank>,
  all: [T],
  from: T.Rank?,
  limit: Int,
) -> Bool {
  is_stretch_of(page.items, all, from, page.next)
    and (every j in 0..page.items.size {
      every i in 0..j { page.items[i].rank() < page.items[j].rank() }
    })
    and page.items.size <= limit
    and if page.next is some(next) {
      page.items.size == limit
        and page.items.last()?.rank() == next
        and any item in all { next < item.rank() }
    }
}

// Each page begins at the `next` of the one before, and is cut from the list as it then was.
pub spec fn are_followed<T: Ranked>(
  pages: [Page<T, T.Rank>],
  lists: [List<T>],
  limits: [Int],
) -> Bool {
  pages.size == lists.size == limits.size and every at in 0..pages.size {
    (at == 0 or pages[at - 1].next is not none)
      and is_page_of(
        pages[at],
        lists[at],
        if at == 0 { none } else { pages[at - 1].next },
        limits[at],
      )
  }
}

// Whoever follows `next` is shown an item that stays in the list just once, as they pass its rank.
// It's proved for each type that it's used with, so each list has a lemma that uses it.
pub proof fn shown_when_passed<T: Ranked>(
  pages: [Page<T, T.Rank>],
  lists: [List<T>],
  limits: [Int],
  item: T,
) {
  require pages.size > 0 and are_followed(pages, lists, limits)
  require every list in lists { list.has(item) }

  claim pages.sum(page => page.items.count_of(item))
    == if pages[pages.size - 1].next is some(next) and next < item.rank() { 0 } else { 1 }

  last = pages.size - 1
  if last > 0 {
    shown_when_passed(pages[..last], lists[..last], limits[..last], item)
  }
}

// A page in the making. It holds about two pages' items, however long the list is.
pub type Draft<T: Ranked> {
  pub readonly from: T.Rank?,
  pub readonly limit: LongPageSize,
  pub readonly offered: ProofOnly<List<T>> = proof_only([]),
  items: List<T> = [],
  next: T.Rank? = none,
}
  claim if @offered.all_distinct(item => item.rank()) {
    is_stretch_of(@items, @offered, @from, @next)
      and if @next is some(next) {
        @items.size >= @limit
          and (any item in @items { item.rank() == next })
          and any item in @offered { next < item.rank() }
      }
  }

pub fn Draft.new<T: Ranked>(take from: T.Rank?, limit: LongPageSize) -> Draft<T> {
  claim result.from == from and result.limit == limit and result.offered.is_empty()

  Draft { from, limit }
}

// Takes some more of the list's items, in any order.
pub fn Draft.offer(edit self, take more: List<T>) {
  claim @from == old @from and @limit == old @limit and @offered == old @offered + old more

  @offered = proof_only(@offered + more)
  more.retain(item => is_between(item.rank(), @from, @next))
  @items.append(more)
  if @items.size > 2 * @limit { @trim() }
}

fn Draft.trim(edit self) {
  claim @from == old @from and @limit == old @limit and @offered == old @offered
  claim @items.size <= @limit
  claim every j in 0..@items.size {
    every i in 0..j { @items[i].rank() <= @items[j].rank() }
  }

  @items.sort_by(item => item.rank())
  if @items.size > @limit {
    prove if @offered.all_distinct(item => item.rank()) {
      @offered.has(@items[@limit]) and @items[@limit - 1].rank() < @items[@limit].rank()
    }

    @items.truncate(@limit)
    @next = @items[@limit - 1].rank()
  }
}

pub fn Draft.finish(take self) -> Page<T, T.Rank> {
  claim if (old self).offered.all_distinct(item => item.rank()) {
    is_page_of(result, (old self).offered, (old self).from, (old self).limit)
  }

  @trim()
  Page { items: take @items, next: take @next }
}
